.timeline {
  --curve-height: clamp(2.9rem, 6.4vh, 5.5rem);
  --nozzle-height: 2.2rem;
  --dose-height: clamp(2rem, 4.6vh, 4rem);
  --drawn: light-dark(#e2edf9, #1d2c3d);
  --drawn-edge: light-dark(#86a9d1, #4f7196);
  --signal: light-dark(#b4650a, #f0b04f);
  --spray: light-dark(#2b76c4, #5aa7f0);

  grid-area: timeline;
  container: timeline / inline-size;
  min-width: 0;
  padding: 0 1rem;
  border-top: 1px solid var(--border);
}

.no-flight { display: grid; place-items: center; height: calc(2 * var(--curve-height) + 2 * var(--nozzle-height) + var(--dose-height) + 4.1rem); margin: 0; text-align: center; }

.tracks { display: grid; grid-template-columns: 11rem minmax(0, 1fr); }
.ruler, .ruler-name { height: 1.6rem; color: var(--muted-foreground); font-size: .75rem; line-height: 1.6rem; }

/* The margin leaves room for a handle that's on the very edge. */
.lanes { position: relative; overflow: clip; overflow-clip-margin: 7px; user-select: none; }
.ruler { position: relative; overflow: clip; border-radius: 5px 5px 0 0; background: var(--muted); }
.ruler:has(:focus-visible) { outline: 2px solid var(--ring); }
.mark { position: absolute; padding-inline-start: .3rem; border-inline-start: 1px solid var(--input); }

.ruler :global(input) {
  position: absolute;
  inset: 0;
  width: 100%;
  height: 100%;
  min-height: 0;
  margin: 0;
  padding: 0;
  appearance: none;
  opacity: 0;
  cursor: ew-resize;
}

.ruler :global(input)::-webkit-slider-thumb { width: 1px; border: 0; appearance: none; }
.ruler :global(input)::-moz-range-thumb { width: 1px; border: 0; }

.playhead { position: absolute; inset-block: 0; width: 2px; margin-left: -1px; background: var(--foreground); pointer-events: none; }

.playhead::before {
  content: "";
  position: absolute;
  left: -5px;
  width: 12px;
  height: 13px;
  background: inherit;
  clip-path: polygon(0 0, 100% 0, 100% 55%, 50% 100%, 0 55%);
}

.name {
  display: flex;
  align-items: center;
  gap: .15rem;
  padding-inline-end: .5rem;
  border-bottom: 1px solid var(--border);
  font-size: .82rem;
  font-weight: 600;
}

.name :global(button) { width: 1.5rem; height: 1.5rem; min-width: 0; min-height: 0; padding: 0; }
.name small { margin-inline-start: auto; color: var(--muted-foreground); font-size: inherit; font-weight: 400; font-variant-numeric: tabular-nums; }
.name.curve { height: var(--curve-height); }
.name.nozzle { height: var(--nozzle-height); }
.name.dose { height: var(--dose-height); padding-inline-end: 2.15rem; }

footer { display: flex; align-items: center; gap: 0 1rem; min-height: 2.5rem; font-size: .8rem; }
footer p { margin: 0; line-height: 1.2; }
.legend { display: flex; flex: none; gap: 0 .9rem; margin: 0 0 0 auto; padding: 0; color: var(--muted-foreground); list-style: none; }
.legend i { display: inline-block; width: 1rem; height: 7px; margin-inline-end: .3rem; }
.legend .drawn { height: 10px; border: 1px solid var(--drawn-edge); border-radius: 3px; background: var(--drawn); }
.legend .signal { border: 2px solid var(--signal); border-bottom: 0; }
.legend .spray { background: var(--spray); }
.legend .hit { background: var(--wet-buffer); }

@container timeline (width < 58rem) {
  footer:has(:global(.inspector)) .legend { display: none; }
}

@container timeline (width < 50rem) {
  footer { flex-wrap: wrap; gap: .3rem; padding-block: .5rem; }
  .legend { flex: 1 0 100%; flex-wrap: wrap; }
}

@container timeline (width < 34rem) {
  .tracks { grid-template-columns: 5.6rem minmax(0, 1fr); }
  .name { justify-content: space-between; font-size: .72rem; line-height: 1.1; }
  .name small, .mark:nth-of-type(even) { display: none; }
}
