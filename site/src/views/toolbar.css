.toolbar { display: flex; flex-wrap: wrap; align-items: center; gap: .3rem; padding: .45rem 0; }
.toolbar select { width: auto; }
.play { width: 5.6rem; }
.clock { margin-inline: .5rem; color: var(--muted-foreground); font-variant-numeric: tabular-nums; white-space: nowrap; }
.clock strong { color: var(--foreground); }
.drafts { display: flex; flex-flow: row wrap; gap: .3rem; margin: 0 0 0 auto; padding: 0; border: 0; }
.zoom { display: flex; align-items: center; margin-inline-start: auto; }
.zoom :global(input) { width: 5rem; margin-inline: .3rem; }

@container timeline (width < 50rem) {
  .drafts { order: 1; flex-basis: 100%; }
}

@container timeline (width < 34rem) {
  .clock { margin-inline: .2rem 0; font-size: .8rem; }
  .zoom { flex-basis: 100%; }
  .zoom :global(input) { flex: 1; }
}
