.start { display: flex; align-items: center; gap: .5rem; margin: .15rem 0 0; }

.trial {
  display: grid;
  grid-area: trial;
  grid-template-columns: repeat(4, 1fr);
  gap: .1rem 1rem;
  padding: .3rem .8rem;
  border-bottom: 2px solid var(--heavy);
  background: #2e2410;
  font-size: .8rem;
}

header { display: flex; grid-column: 1 / -1; align-items: center; gap: .45rem; }
header p { flex: 1; margin: 0; }
label { display: grid; grid-template-columns: auto auto; gap: 0; font-size: inherit; font-weight: 400; white-space: nowrap; }
label strong { grid-area: 1 / 2; justify-self: end; font-variant-numeric: tabular-nums; }
label :global(input) { grid-column: 1 / -1; width: 100%; min-width: 0; height: 1.2rem; min-height: 0; margin: 0; }
label small { grid-column: 1 / -1; font-size: .72rem; }
.badge { min-height: 0; margin-block: -.3rem; margin-inline-start: .4rem; padding-block: 0; font-size: .72rem; line-height: 1.2; letter-spacing: 0; text-transform: none; }

@container map (width < 42rem) {
  .trial { grid-template-columns: 1fr 1fr; row-gap: .4rem; }
}
