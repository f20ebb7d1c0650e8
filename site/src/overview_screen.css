.first-steps { display: grid; gap: 0.4rem; text-align: start }
