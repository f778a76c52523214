.under-lowest { grid-area: notice; }
p { margin: 0; padding: 0.3rem 0.6rem; background: #3a2f12; color: #ffe3a3; font-size: 0.92rem; }

/* Where there's room it lies in the map's margin, so the map and the tools stay still as it comes and goes. */
@media (min-width: 761px) and (min-height: 720px), (min-width: 1100px) and (min-height: 600px) {
  .under-lowest { grid-area: map; place-self: start center; z-index: 1; pointer-events: none; }
  p { border-radius: 0 0 6px 6px; }
}
