.period { display: flex; align-items: center; gap: 0.35rem; margin: 0 }
.period :global(svg) { color: var(--success) }
