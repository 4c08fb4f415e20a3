/* Every line is drawn, so the columns can fit their figures in place of the part's fixed widths. */
.ledger :global(table) { min-width: 0 !important; table-layout: auto !important }
.ledger :global(tr) { --row-background: var(--leaf) }
.ledger :global(td) { padding-block: 0.35rem }
.ledger :global(:is(td, th):first-child) { text-align: start }

/* A name breaks where it has to, so that it never crowds out the figures. */
.name { display: inline-block; overflow-wrap: anywhere; font-weight: 600 }

.wires, .line-of-sight, .rise, .height, .correction, .adjusted, dd { font-family: var(--figures) }
.adjusted { color: var(--good) }
.flag { color: var(--bad) }
span.flag { margin-inline-start: 0.4rem }

.wires { display: inline-grid; align-items: center; justify-items: end; column-gap: 0.7rem; line-height: 1.15 }
.wires small { color: var(--muted-foreground); font-size: 0.72rem }
.wires .distance { grid-area: 1 / 2 / 4; font-family: var(--font-sans) }

/* A shot is off the route. Paper drops the tint, so its line is also indented and in italics. */
.ledger :global(tr):has(.shot) { --row-background: color-mix(in srgb, var(--side) 9%, var(--leaf)); font-style: italic }
.name.shot { margin-inline-start: 0.9rem; color: var(--side); font-style: italic; font-weight: 400 }
.label { display: block; color: var(--side); font-size: 0.72rem; white-space: normal }

.page-check { display: grid; grid-template-columns: auto 1fr; gap: 0.2rem 1rem; margin: 0; padding-top: 0.75rem; border-top: 3px double var(--rule) }
.page-check dd { margin: 0; text-align: end }

/* A phone has room for every height once the distances go under their wires, and the rises go. */
@media (max-width: 36rem) {
  .ledger :global(:is(td, th)) { min-width: 0; padding-inline: 0.2rem; font-size: 0.72rem }
  .ledger :global(:is(td, th):first-child) { padding-inline-start: 0.6rem }
  .ledger :global(:is(td, th):last-child) { padding-inline-end: 0.6rem }
  .ledger :global(:is(td, th):nth-child(4)) { display: none }
  .name { max-width: 3.5rem; overflow-wrap: break-word }
  .name.shot { max-width: 3.1rem; margin-inline-start: 0.4rem }
  .wires > span { font-weight: 700 }
  .wires .distance { grid-area: auto }
  .page-check { grid-template-columns: 1fr }
}

@media print {
  .ledger :global(:is(td, th):first-child) { min-width: 5rem }

  /* A minus sign mustn't widen the table, since paper can't scroll. */
  .ledger :global(tr):has(.shot) .distance { grid-area: auto }
}
