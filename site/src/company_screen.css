.period { display: flex; align-items: center; gap: 0.35rem; margin: 0 }
.period :global(svg) { color: var(--success) }
.stats { grid-template-columns: repeat(3, 1fr); margin-bottom: 1.5rem }
