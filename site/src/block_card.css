/* Cards that are side by side share their rows, so their figures line up. */
.block { position: relative; display: grid; grid-row: span 3; grid-template-rows: subgrid; align-items: start; gap: 0.4rem }
.block:has(:global(a:hover)) { border-color: var(--primary) }
h2 { margin-inline-end: auto; font-size: 1.05rem }

/* A link in the title covers the whole card. */
h2 :global(a) { color: inherit; text-decoration: none }
h2 :global(a::after) { content: ""; position: absolute; inset: 0; z-index: 1 }

.figures { display: grid; grid-template-columns: repeat(3, auto); gap: 0.5rem; max-width: 30rem; margin: 0 }
.figures div { display: flex; flex-direction: column-reverse; justify-content: flex-end }
dt { color: var(--muted-foreground); font-size: 0.78rem; font-weight: 400 }
dt .badge { display: flex; width: fit-content; margin-top: 0.2rem }
dd { margin: 0; font-size: 1.65rem; font-weight: 650; line-height: 1.2; font-variant-numeric: tabular-nums; white-space: nowrap }
.littered { color: var(--litter) }
