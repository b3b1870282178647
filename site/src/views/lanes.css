.lane { position: relative; border-bottom: 1px solid var(--border); }
.curve { height: var(--curve-height); }
.nozzle { height: var(--nozzle-height); }
.dose { height: var(--dose-height); --ink: var(--muted-foreground); }
.speed { --ink: light-dark(#7352cf, #ab94f5); }
.flow { --ink: light-dark(#0b8794, #4cc8d4); }

svg { position: absolute; inset: 0; width: 100%; height: 100%; pointer-events: none; }
polygon { fill: var(--ink); fill-opacity: .12; }
polyline { fill: none; stroke: var(--ink); stroke-width: 1.75; vector-effect: non-scaling-stroke; }
.target-band { position: absolute; inset-inline: 0; background: var(--on-target); opacity: .3; }

.key {
  position: absolute;
  z-index: 1;
  width: 10px;
  height: 10px;
  margin: -5px;
  border: 2px solid var(--ink);
  border-radius: 50%;
  background: var(--background);
}

.burst {
  position: absolute;
  inset-block: 4px;
  border: 1px solid var(--drawn-edge);
  border-radius: 4px;
  background: var(--drawn);
}

.signal, .spray, .hit { position: absolute; pointer-events: none; }
.signal { top: 9px; height: 6px; border: 2px solid var(--signal); border-bottom: 0; }
.spray, .hit { bottom: 9px; height: 7px; background: var(--spray); }
.hit { background: var(--wet-buffer); }

.editable { cursor: copy; touch-action: pan-y; }
.key, .burst { cursor: grab; touch-action: none; }
.key::after { content: ""; position: absolute; inset: -7px; }
.key:hover, .key.selected { background: var(--ink); scale: 1.3; }
.burst.selected { border-color: var(--foreground); box-shadow: 0 0 0 1px var(--foreground); }
.first-end, .last-end { position: absolute; inset-block: -1px; width: min(11px, 30% + 4px); border-radius: 3px; cursor: ew-resize; }
.first-end { left: -4px; }
.last-end { right: -4px; }
.first-end:hover, .last-end:hover { background: var(--drawn-edge); }
