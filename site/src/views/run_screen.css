header { display: flex; align-items: center; gap: 0.6rem; margin-bottom: clamp(0.5rem, 1.5vw, 1rem) }
hgroup { flex: 1; min-width: 0; gap: 0; overflow-wrap: anywhere }
h1 { font-size: clamp(1.25rem, 3vw, 1.8rem); line-height: 1.15 }
hgroup p { margin: 0; font-size: 0.85rem }

.desk, .in-hand, .pages { display: grid; grid-template-columns: minmax(0, 1fr); gap: 1rem; align-items: start }

/* On a phone, the observer's call and the recorder have to share the screen. */
@media (width < 56rem) {
  .desk:has(:global(.observer)) { --beside-keys: 42rem }
  .desk > :global(.observer) { margin-bottom: -0.65rem; padding-block: 0.25rem }
}

@media screen and (min-width: 56rem) {
  .desk { grid-template-columns: 23rem minmax(0, 1fr); grid-template-rows: auto 1fr }
  .in-hand { grid-area: 1 / 1 / 3 }
}

/* The recorder stays in view beside a long book, if there's room for all of it. */
@media screen and (min-width: 56rem) and (min-height: 48rem) {
  .in-hand { position: sticky; top: 1rem }
}

@media print {
  header :global(button), .in-hand :global(:is(button, .recorder, .gauge)) { display: none }
}
