svg { display: block; width: 5.5rem; }
.free { opacity: 0.25; }
.automatic { fill: none; stroke: #e8ebf2; stroke-width: 7; stroke-dasharray: 12 8; }
path { fill: none; stroke: #7fd063; stroke-width: 11; }
