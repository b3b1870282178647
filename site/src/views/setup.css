.setup { grid-area: setup; }
.sliders { display: grid; flex: 1; gap: .55rem; min-width: 0; }
.slider { grid-template-columns: auto auto; gap: .1rem; font-weight: 400; white-space: nowrap; }
.slider :global(input) { grid-column: 1 / -1; width: 100%; min-width: 0; height: 1.2rem; min-height: 0; margin: 0; }
.reading { justify-self: end; font-weight: 600; font-variant-numeric: tabular-nums; }

.wind { display: flex; align-items: center; gap: .6rem; }
.rose { flex: none; width: 3.9rem; }
.rose circle { fill: var(--muted); stroke: var(--border); }
.rose text { fill: var(--muted-foreground); font-size: 10px; text-anchor: middle; }
.rose path { fill: none; stroke: var(--primary-text); stroke-width: 3; stroke-linecap: round; stroke-linejoin: round; }

/* In a short window, each slider shares a line with its label, so that they all stay in sight. */
@media (width >= 72rem) and (height < 62rem) {
  .panel.setup { gap: .6rem; padding-block: .6rem; }
  section > .sliders { gap: .25rem; }
  section > .sliders .slider { grid-template-columns: 5.8rem 1fr 3.6rem; align-items: center; font-size: .8rem; }
  section > .sliders :global(input) { grid-area: 1 / 2; }
}

@media (width < 72rem) {
  .setup { display: grid; grid-template-columns: repeat(auto-fit, minmax(14rem, 1fr)); gap: 1rem 2rem; border-top: 1px solid var(--border); }
}
