.map { grid-area: map; position: relative; container-type: size; overflow: hidden; }
canvas { position: absolute; inset: 0; width: 100%; height: 100%; touch-action: none; cursor: crosshair; }
.alert { position: absolute; top: 45%; left: 50%; translate: -50%; }
