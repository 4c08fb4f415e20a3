/* Its height is fixed, so that the keys below never move under a finger. */
.message { display: grid; height: 7.6rem }

.message > div {
  display: grid;
  grid-template-columns: 1fr auto;
  align-content: start;
  gap: 0.25rem;
  padding: 0.55rem 0.7rem;
  overflow-y: auto;
  border-radius: 8px;
  background: color-mix(in srgb, var(--accent-color) 11%, transparent);
  --accent-color: var(--back);
}

.message > .good { --accent-color: var(--good) }
.message > .bad { --accent-color: var(--bad) }

h3 { display: flex; align-items: center; gap: 0.4rem; margin: 0; color: var(--accent-color); font: 700 1.1rem var(--font-sans) }
button { border: 1px solid var(--accent-color); background: none; color: var(--accent-color) }
p { grid-column: 1 / -1; margin: 0; font-size: 0.9rem; line-height: 1.3 }
