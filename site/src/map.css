.map { grid-area: map; position: relative; container-type: size; overflow: hidden; }
canvas { position: absolute; inset: 0; width: 100%; height: 100%; touch-action: none; cursor: crosshair; }
canvas:focus-visible { outline: 2px solid white; outline-offset: -2px; }
.alert { position: absolute; top: 45%; left: 50%; translate: -50%; }
