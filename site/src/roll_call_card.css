.roll-call { display: grid; grid-template-columns: 1fr; gap: 0.75rem }
.roll-call > div { display: block }
.roll-call dt { color: var(--foreground); font-weight: 600 }
.roll-call dd { margin: 0; color: var(--muted-foreground); overflow-wrap: anywhere }
