ol { display: grid; gap: .6rem; margin: 0; padding: 0; list-style: none; }
li { display: flex; align-items: baseline; gap: .5rem; }
li p { color: var(--muted-foreground); font-size: .8rem; }
p { margin: 0; }
.caution { margin-top: .6rem; font-size: .8rem; }
.place { white-space: nowrap; }

.dry { margin-top: .7rem; font-size: .8rem; }
.dry h3 { margin: 0 0 .2rem; font-size: inherit; }
.dry ul { margin: 0; padding: 0; font-variant-numeric: tabular-nums; }

.flag {
  min-width: 1.1rem;
  padding: 0 .3rem;
  border-radius: 1rem;
  background: #ffe14d;
  color: #221c00;
  font-size: .72rem;
  font-weight: 700;
  line-height: 1.1rem;
  text-align: center;
  white-space: nowrap;
}

/* The label stands above the point, and its tail touches it. */
.on-map { position: relative; width: max-content; min-width: max-content; padding: 0 .45rem; translate: 0 calc(-50% - 6px); box-shadow: 0 1px 4px #0009; pointer-events: none; }
.on-map::after { content: ""; position: absolute; top: 100%; left: calc(50% - 4px); border: 4px solid transparent; border-top: 6px solid #ffe14d; }

.resume-line { position: absolute; inset-block: 1.6rem 0; border-left: 1.5px dashed light-dark(#b89600, #ffe14d); pointer-events: none; }
.resume-line .flag { position: absolute; top: -.3rem; translate: -50%; }
