.pin { position: absolute; display: grid; place-content: center; width: 0; height: 0; scale: calc(1 / var(--zoom)); }

.dot, .midpoint { position: relative; width: 9px; height: 9px; border: 1.5px solid #111815; border-radius: 50%; cursor: grab; }
.dot::after, .midpoint::after { content: ""; position: absolute; inset: -6px; }
.dot:hover, .dot.selected { scale: 1.4; }
.dot.selected { box-shadow: 0 0 0 1.5px #fff; }
.corner { width: 11px; height: 11px; border-radius: 2px; background: #f3e3c3; }
.waypoint { background: #fff; }
.strip-end { width: 11px; height: 11px; background: #c9bcff; }
.midpoint { width: 11px; height: 11px; border: 1.5px dashed #fff; background: #11181599; cursor: copy; }
