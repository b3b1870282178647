.grid-line { fill: none; stroke: #fff; stroke-opacity: .07; stroke-width: 16; }
.hatch-line { stroke: #c9bcff; stroke-opacity: .65; stroke-width: 16; }
.scale path { fill: none; stroke: #b9c7bf; stroke-width: 14; }
.scale text { fill: #b9c7bf; font-size: 135px; text-anchor: middle; }

.drone { pointer-events: none; filter: drop-shadow(0 0 30px #000); }
.frame { stroke: #fff; stroke-width: 22; stroke-linecap: round; }
.rotor { fill: #10161499; stroke: #fff; stroke-width: 14; }
.body { fill: #fff; }
.fan { fill: #d8f6ff; fill-opacity: .6; }
