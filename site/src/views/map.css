.map {
  grid-area: map;
  display: grid;
  grid-template: "tools trial" auto "tools stage" minmax(0, 1fr) "bar bar" auto / auto minmax(0, 1fr);
  container: map / inline-size;
  background: #111815;
  color: #e4ece7;
}

.map-layers {
  position: relative;
  width: min(100cqw, 100cqh * 96 / 56);
  aspect-ratio: 96 / 56;
  outline: 1px solid #ffffff1f;
  user-select: none;
}

.map-layers > :global(canvas), .map-layers > svg { position: absolute; inset: 0; width: 100%; height: 100%; }
.map-layers > :global(canvas) { image-rendering: pixelated; }
.outline { fill: none; stroke: #f3e3c3; stroke-width: 18; stroke-linejoin: round; pointer-events: none; }
.strip { fill: none; stroke-linecap: round; cursor: grab; }
.strip.selected { filter: brightness(1.5); }

.cursor { width: 17px; height: 17px; min-height: 0; padding: 0; border: 2px solid #fff; border-radius: 50%; background: radial-gradient(#fff 1.5px, #0000 2px); opacity: 0; pointer-events: none; }
.cursor:focus { opacity: 1; }

.drawing { cursor: crosshair; }
.drawing > * { pointer-events: none; }
.drawing > :global(canvas), .drawing .outline { opacity: .45; }
.sketch { fill: none; stroke: #fff; stroke-width: 20; stroke-linejoin: round; }
.sketch.filled { fill: #f3e3c340; }
.sketch-point { width: 9px; height: 9px; border-radius: 50%; background: #fff; }

@media (width < 72rem) {
  .map { grid-template: "trial" "tools" "stage" "bar" / minmax(0, 1fr); }
}
