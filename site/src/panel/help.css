.help { width: min(40rem, 94vw); max-width: none; background: var(--panel); }
header { display: flex; align-items: baseline; justify-content: space-between; }
.keys { columns: 15rem; column-gap: 2rem; }
.keys :global(dl) { display: block; }
.keys :global(dl > *) { break-inside: avoid; }
h2, h3, p, ul { margin: 0 0 0.6rem; color: var(--foreground); }
h2 { font: 600 1.4rem Georgia, serif; }
h3 { margin-top: 0.9rem; font-size: 1rem; }
li { margin: 0.15rem 0; }
