.map { grid-area: map; display: flex; flex-direction: column; background: #111815; color: #e4ece7; }
.map-stage { flex: 1; min-height: 0; container-type: size; }

.map-layers {
  position: relative;
  width: min(100cqw, 100cqh * 96 / 56);
  aspect-ratio: 96 / 56;
  user-select: none;
  touch-action: none;
}

.map-layers > :global(canvas), .map-layers > svg { position: absolute; inset: 0; width: 100%; height: 100%; }
.map-layers > :global(canvas) { image-rendering: pixelated; }
.outline { fill: none; stroke: #f3e3c3; stroke-width: 18; stroke-linejoin: round; }
.route { fill: none; stroke: #fff; stroke-opacity: .6; stroke-width: 11; stroke-dasharray: 60 45; }
.outline, .route { pointer-events: none; }
.strip { fill: none; stroke-linecap: round; cursor: grab; }
.strip.selected { filter: brightness(1.5); }

footer {
  display: flex;
  flex-wrap: wrap;
  align-items: center;
  gap: 0 .6rem;
  min-height: 2.4rem;
  padding: 0 .8rem;
  border-top: 1px solid var(--border);
  font-size: .8rem;
}

footer p { margin: 0; color: var(--muted-foreground); }
