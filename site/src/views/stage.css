.map-stage { grid-area: stage; container-type: size; touch-action: none; }

/* Zoomable glides after a press of its buttons, which would leave the map behind the fingers. */
.pinching :global(.zoomable *) { transition: none; }

/* No swipe on the stage scrolls the page, so it's 100 px shorter than the screen. That leaves room for
   a finger above it or below, and on a short screen at each side too. */
@media (width < 72rem) {
  .map-stage { justify-self: center; width: min(100%, (100svh - 100px) * 96 / 56); aspect-ratio: 96 / 56; }
}
