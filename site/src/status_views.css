.outlook { display: grid; gap: 0.4rem; padding-top: 0.9rem; border-top: 1px solid var(--border) }
.outlook p { margin: 0 }
