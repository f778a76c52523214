h2 { display: flex; align-items: center; gap: 0.8rem; margin: 0 0 0.4rem; font-size: 1rem; font-weight: 600; }
h2 span { font-size: 0.85rem; font-weight: 400; color: var(--muted-foreground); }
h2 span::before { content: ""; display: inline-block; width: 14px; margin-right: 5px; vertical-align: middle; border-top: 2px solid #aab2c5; }
h2 .yours { margin-left: auto; }
h2 .yours::before { border-top: 2px solid var(--orange); }

svg { display: block; width: 100%; max-width: 28rem; }
line { stroke: var(--line); }
text { font-size: 10.5px; fill: var(--muted-foreground); }
.percent { text-anchor: end; }
.hour { text-anchor: middle; }
polygon { fill: var(--orange); opacity: 0.14; }
polyline { fill: none; stroke-linejoin: bevel; }
polyline.yours { stroke: var(--orange); stroke-width: 2; }
polyline.untouched { stroke: #aab2c5; stroke-width: 1.5; }

dl { display: block; margin: 0; }
dl div { display: grid; grid-template-columns: 1fr auto 7.6rem; align-items: baseline; margin: 0.1rem 0; }
dt { color: inherit; font-size: inherit; font-weight: 400; }
dd { margin: 0; text-align: right; }
.figure { font-weight: 600; }
.otherwise { font-size: 0.85rem; color: var(--muted-foreground); }
