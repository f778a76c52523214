.map { grid-area: map; position: relative; container-type: size; overflow: hidden; touch-action: none; }
canvas { position: absolute; inset: 0; width: 100%; height: 100%; cursor: crosshair; }
canvas:focus-visible { outline: 2px solid white; outline-offset: -2px; }
.zoom { position: absolute; inset: 0; pointer-events: none; }
.zoom > :global(*) { pointer-events: auto; }
.alert { position: absolute; top: 45%; left: 50%; translate: -50%; }
