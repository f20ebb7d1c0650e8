.listed { overflow-wrap: anywhere }
.ticks {
  display: grid;
  grid-template-columns: repeat(auto-fill, minmax(min(100%, 11rem), 1fr));
  gap: 0 1rem;
}
.ticks label { padding-block: 0.45rem; overflow-wrap: anywhere }
