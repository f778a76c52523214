@import "stet/look";
@palette { color: #8fa6d8; gray: cool }

:root {
  --font-size: 14px;
  --backdrop: #10141f;
  --panel: #171c2a;
  --line: #2a3145;
  --orange: #ff8a1f;
  --blue: #3d9bff;
}

body { background: var(--backdrop); font-variant-numeric: tabular-nums; }
main { display: grid; grid-template: "panel map" 1fr "panel tools" auto "panel notice" auto / 21rem minmax(0, 1fr); height: 100dvh; background: var(--backdrop); }

/* A finger on the map can't scroll the page, so the map always leaves room for the tools. */
@media (max-width: 760px) {
  main { grid-template: "map" min(82vw, 100svh - 9rem) "tools" auto "notice" auto "panel" auto / minmax(0, 1fr); height: auto; }
}
