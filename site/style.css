@import "stet/look";

@palette { color: #1f8a5b }

:root {
  --font-size: 14px;
  --spacing: 3.5px;

  /* These match the map's colors, in src/views/colors.stet. */
  --on-target: #4db16c;
  --heavy: #f4a944;
  --light: #4a90cc;
  --missed: #6b5540;
  --wet-buffer: #ff40aa;
}

/* On a wide screen the page fills the window, and only the side panels scroll. */
.app {
  display: grid;
  grid-template:
    "top top top" auto
    "setup map results" minmax(20rem, 1fr)
    "timeline timeline results" auto
    / 16rem minmax(0, 1fr) 19.5rem;
  height: 100dvh;
}

.top {
  grid-area: top;
  display: flex;
  flex-wrap: wrap;
  align-items: center;
  gap: .4rem;
  padding: .45rem 1rem;
  border-bottom: 1px solid var(--border);
}

.top h1 { display: flex; align-items: center; gap: .5rem; margin: 0 auto 0 0; font-size: 1.1rem; }
.top h1 svg { color: var(--primary-text); }

.panel { display: flex; flex-direction: column; gap: 1.1rem; padding: .85rem 1rem; overflow-y: auto; }

.panel > section > h2 {
  margin-bottom: .45rem;
  color: var(--muted-foreground);
  font-size: .72rem;
  letter-spacing: .06em;
  text-transform: uppercase;
}

dialog.switch-list { width: 55rem; max-width: calc(100vw - 1rem); }
dialog.help { width: 48rem; max-width: calc(100vw - 1rem); }
dialog.help ol { display: grid; gap: .6rem; margin: 0 0 1rem; padding-inline-start: 1.2rem; }

@media (width < 72rem) {
  .app {
    grid-template: "top top" auto "map results" auto "timeline results" auto "setup setup" auto / minmax(0, 1fr) 18.5rem;
    height: auto;
  }
}

@media (width < 56rem) {
  .app { grid-template: "top" "map" "timeline" "results" "setup" / minmax(0, 1fr); }
}

@media (width < 40rem) {
  .top { gap: 0; padding-inline: .6rem; }
  .top h1 { flex-basis: 100%; padding: .3rem .4rem; }
}
