.totals { grid-area: results; border-inline-start: 1px solid var(--border); }
.when { float: inline-end; font-weight: 400; letter-spacing: 0; text-transform: none; }

/* The cards have room for a fourth line, so that the margins' sliders don't move as they're dragged. */
.timings { display: grid; grid-template-columns: 1fr 1fr; gap: .45rem; min-height: 6.6rem; }

.timing {
  display: flex;
  flex-direction: column;
  align-items: stretch;
  gap: .1rem;
  padding: .5rem .55rem;
  border: 1px solid var(--border);
  border-radius: var(--radius);
  font-size: .78rem;
  font-weight: 400;
  cursor: pointer;
}

.timing:has(:checked) {
  border-color: var(--primary);
  background: color-mix(in srgb, var(--primary) 8%, transparent);
  box-shadow: 0 0 0 1px var(--primary);
}

.explanation { margin: .5rem 0 0; color: var(--muted-foreground); font-size: .8rem; }
.explanation button { font-size: inherit; }
.stale { opacity: .45; }
.timing-name, .verdict { display: flex; align-items: center; gap: .35rem; }
.timing-name { font-size: .875rem; font-weight: 600; }
.score strong { font-size: 1.1rem; }
.verdict { font-weight: 600; }
.cost { font-size: .7rem; letter-spacing: -.02em; white-space: nowrap; }

.bar { display: flex; height: .55rem; margin-bottom: .4rem; overflow: hidden; border-radius: 1rem; background: var(--muted); }
.on_target { background: var(--on-target); }
.heavy { background: var(--heavy); }
.light { background: var(--light); }
.missed { background: var(--missed); }
.outside { background: #8d7be0; }
.tank { background: #a9b8b1; }

dl { display: grid; grid-template-columns: 1fr; gap: .12rem; margin: 0; font-variant-numeric: tabular-nums; }
dl > div { display: flex; align-items: baseline; }
dt { margin-inline-end: auto; color: inherit; font: inherit; }
dt i { display: inline-block; width: .6rem; height: .6rem; margin-inline-end: .45rem; border-radius: 3px; }
dd { margin: 0; }
.percent { width: 3.5rem; color: var(--muted-foreground); text-align: end; }
.part { padding-inline-start: 1.05rem; font-size: .8rem; }
.part:not(.danger) { color: var(--muted-foreground); }
.sum { margin-top: .1rem; padding-top: .2rem; border-top: 1px solid var(--border); font-weight: 600; }

@media (width < 56rem) {
  .totals { border-top: 1px solid var(--border); border-inline-start: 0; }
}
