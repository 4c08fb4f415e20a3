/* Every line is drawn, so the columns can fit their figures in place of the part's fixed widths. */
.ledger :global(table) { min-width: 0 !important; table-layout: auto !important }
.ledger :global(tr) { --row-background: var(--leaf) }
.ledger :global(td) { padding-block: 0.35rem }
.ledger :global(:is(td, th):first-child) { text-align: start }

/* A name breaks where it has to, so that it never crowds out the figures. */
.name { display: inline-block; overflow-wrap: anywhere; font-weight: 600 }

.wires, .rise, .height, .correction, .adjusted, dd { font-family: var(--figures) }
.adjusted { color: var(--good) }
.flag { color: var(--bad) }
span.flag { margin-inline-start: 0.4rem }

.wires { display: inline-grid; align-items: center; justify-items: end; column-gap: 0.7rem; line-height: 1.15 }
.wires small { color: var(--muted-foreground); font-size: 0.72rem }
.wires .distance { grid-area: 1 / 2 / 4; font-family: var(--font-sans) }

.page-check { display: grid; grid-template-columns: auto 1fr; gap: 0.2rem 1rem; margin: 0; padding-top: 0.75rem; border-top: 3px double var(--rule) }
.page-check dd { margin: 0; text-align: end }

/* A phone has room for every height once the distances go under their wires, and the rises go. */
@media (max-width: 36rem) {
  .ledger :global(:is(td, th)) { min-width: 0; padding-inline: 0.2rem; font-size: 0.72rem }
  .ledger :global(:is(td, th):first-child) { padding-inline-start: 0.6rem }
  .ledger :global(:is(td, th):last-child) { padding-inline-end: 0.6rem }
  .ledger :global(:is(td, th):nth-child(4)) { display: none }
  .name { max-width: 3.5rem; overflow-wrap: break-word }
  .wires > span { font-weight: 700 }
  .wires .distance { grid-area: auto }
  .page-check { grid-template-columns: 1fr }
}

@media print {
  .ledger :global(:is(td, th):first-child) { min-width: 5rem }
}
