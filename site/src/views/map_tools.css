.tools { grid-area: tools; display: flex; flex-direction: column; gap: .2rem; padding: .4rem; border-inline-end: 1px solid var(--border); }
.tools button { flex-direction: column; gap: .15rem; height: auto; padding: .45rem .3rem; font-size: .72rem; }
.tools [aria-pressed="true"] { background: var(--primary); color: var(--primary-foreground); }
.lay-rows { margin-top: .6rem; }

footer {
  display: flex;
  grid-area: bar;
  align-items: center;
  gap: 0 .6rem;
  min-height: 2.4rem;
  padding: 0 .8rem;
  border-top: 1px solid var(--border);
  font-size: .8rem;
}

/* If the bar wrapped as its words changed, the map would shift under the pointer. */
footer p { margin: 0; overflow: hidden; text-overflow: ellipsis; white-space: nowrap; color: var(--muted-foreground); font-variant-numeric: tabular-nums; }
footer strong { color: var(--foreground); }

.dose-scale { display: flex; flex: none; gap: .7rem; margin: 0 0 0 auto; padding: 0; color: var(--muted-foreground); list-style: none; }
.dose-scale i { display: inline-block; width: .9rem; height: .6rem; margin-inline-end: .3rem; border-radius: 2px; }
.under { background: linear-gradient(90deg, #2c548c, #54a4d8); }
.on-target { background: var(--on-target); }
.over { background: linear-gradient(90deg, #fad654, #e24224); }
.wet-buffer { background: var(--wet-buffer); }

@container map (width < 48rem) {
  footer:has(:global(.inspector), button, .probe) .dose-scale { display: none; }
}

@media (width < 72rem) {
  .tools { flex-direction: row; border: 0; }
  .tools button { flex: 1; }
  .lay-rows { margin: 0; }
}

@media (width < 56rem) {
  footer { flex-wrap: wrap; gap: .3rem .6rem; padding-block: .4rem; }
  footer p { white-space: normal; }
  .dose-scale { margin: 0; }
}
