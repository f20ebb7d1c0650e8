.asking {
  display: grid;
  grid-template-columns: repeat(auto-fill, minmax(min(100%, 20rem), 1fr));
  gap: 1rem;
  align-items: start;
  padding: 0;
}
.asking li { margin: 0; overflow-wrap: anywhere }
.gaps { display: grid; gap: 0.6rem; margin: 0; padding: 0; list-style: none }
.gaps small { display: block; color: var(--muted-foreground) }
