.comparing { display: flex; flex-direction: column; gap: 0.6rem; width: fit-content; min-width: min(34rem, 100vw - 1rem); max-width: calc(100vw - 1rem); max-height: calc(100dvh - 1rem); padding: 0.8rem; background: var(--panel); }
header, footer { display: flex; flex-flow: row nowrap; align-items: center; justify-content: space-between; gap: 0.8rem; margin: 0; padding: 0; }
button { flex: none; }
h2 { margin: 0; font: 600 1.3rem/1.15 Georgia, serif; }
p { margin: 0; }

/* The table sets the dialog's width, and the words wrap to fit it. */
p.muted { contain: inline-size; }

/* Nothing may show beside the pinned labels, so the box has no padding. */
.figures { min-height: 9rem; margin: 0; padding: 0; overflow: auto; }
.figures :global(:is(th, td)) { height: auto; padding: 0.3rem 0.5rem; border-bottom: 1px solid var(--line); background: var(--backdrop); color: var(--foreground); }

/* A long name wraps, so that its column fits beside the labels on a phone. */
.figures :global(thead th) { min-width: 5.5rem; max-width: 8.5rem; font-weight: 600; white-space: pre-wrap; overflow-wrap: break-word; vertical-align: bottom; }
.figures .line th { font-weight: 400; white-space: nowrap; }
.figures .line td { text-align: right; }
.figures .heading th { position: static; padding-top: 0.7rem; box-shadow: none; color: var(--muted-foreground); }
.heading span { position: sticky; left: 0.5rem; display: block; width: fit-content; max-width: calc(100vw - 4rem); white-space: normal; }
