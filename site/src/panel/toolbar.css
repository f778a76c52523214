.toolbar { grid-area: tools; display: flex; flex-wrap: wrap; align-items: center; gap: 0.45rem 1.25rem; padding: 0.7rem 1.25rem 0.6rem; background: var(--panel); border-top: 1px solid var(--line); }
.toolbar p { flex-basis: 100%; margin: 0; font-size: 0.92rem; }
.settings { display: flex; flex-wrap: wrap; align-items: center; gap: 0.5rem 1rem; }
.swatches { display: flex; gap: 0.35rem; }
.swatches button { width: 2.9rem; height: 2rem; padding: 0; border-radius: 1rem; color: #1b1020; font-weight: 700; text-align: center; }
.swatches button[aria-pressed="true"] { box-shadow: 0 0 0 2px var(--panel), 0 0 0 4px white; }

/* A label goes over its slider, so that both fit beside "Paint all" and neither moves as it's dragged. */
.slider { display: grid; gap: 0; width: 9rem; font-size: 0.92rem; line-height: 1; white-space: nowrap; }
.slider input { width: 100%; }

/* The sliders take no more height than a button, so the map stays still when their tool is chosen. */
@media (min-width: 761px) {
  .slider { margin-block: -0.25rem; }
}

@media (max-width: 760px) {
  .toolbar { padding-inline: 0.6rem; border-bottom: 1px solid var(--line); }
  .settings { gap: 0.5rem; }
  .swatches { gap: 0.25rem; }
  .swatches button { width: 2.3rem; font-size: 0.9rem; }
}

/* A touch screen's buttons are larger, and the four tools still have to fit in a row. */
@media (pointer: coarse) and (max-width: 440px) {
  .segmented button { padding-inline: 0.45rem; }
}

@media (max-width: 380px) {
  .segmented :global(svg) { display: none; }
}
