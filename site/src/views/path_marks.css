polyline, path, circle { fill: none; stroke: #fff; stroke-linejoin: round; pointer-events: none; }
.route { stroke-opacity: .6; stroke-width: 11; stroke-dasharray: 60 45; }
.arrow { stroke-opacity: .8; stroke-width: 18; stroke-linecap: round; }
.burst-line, .key-ring { stroke-width: 40; stroke-linecap: round; filter: drop-shadow(0 0 25px #000); }
