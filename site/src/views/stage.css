.map-stage { grid-area: stage; container-type: size; touch-action: none; }

/* Zoomable glides after a press of its buttons, which would leave the map behind the fingers. */
.pinching :global(.zoomable *) { transition: none; }

@media (width < 72rem) {
  .map-stage { aspect-ratio: 96 / 56; }
}
