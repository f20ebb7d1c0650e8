/* On a phone a callout takes three lines: when and its result, what and how many came, and the
   verdict. Only the turnout needs its column's name to be understood. */
@media (max-width: 48rem) {
  .log :global(tbody tr:has(.row-link)) {
    display: grid;
    grid-template:
      "when when status"
      "what what turnout"
      "minute cause cause"
      / auto minmax(0, 1fr) auto;
    gap: 0.2rem 0.6rem;
    align-items: center;
  }
  .log :global(tr:has(.row-link) td) { display: block; margin: 0; padding: 0; white-space: nowrap }
  .log :global(td::before), .log :global(tr::before), .log :global(tr::after) { display: none }
  .log :global(.log-when) { grid-area: when }
  .log :global(.log-status) { grid-area: status; text-align: end }
  .log :global(td:has(.two-lines)) { grid-area: what; min-width: 0 }
  .log :global(.log-turnout) { grid-area: turnout; text-align: end }
  .log :global(.log-turnout::before) {
    position: static;
    display: inline;
    float: none;
    margin: 0 0.3rem 0 0;
  }
  .log :global(.log-minute) { grid-area: minute }
  .log :global(.log-cause) { grid-area: cause }
  .log :global(.badge) { margin: 0 }
  .two-lines { overflow: hidden; text-overflow: ellipsis }
  .log .two-lines small { display: inline; margin-inline-start: 0.4rem }
}
