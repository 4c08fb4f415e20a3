.switch { display: grid; grid-template-columns: 1fr 1fr; height: 2.5rem; border: 2px solid; border-radius: 10px; color: #1b1e21 }
.switch:has(:disabled) { opacity: 0.35 }
.switch button { display: grid; place-content: center; border-radius: 7px; font-weight: 600; opacity: 1 }
.switch button[aria-pressed="true"] { background: #262a2e; color: white }

.choices { display: grid; grid-template: repeat(3, 2.75rem) / minmax(0, 1fr); gap: 0.2rem }
.choices input { width: 100%; min-width: 0; height: 100%; font-size: 1rem }

.toggle { display: flex; align-items: center; justify-content: start; gap: 0.4rem; padding: 0 0.5rem; border: 2px solid var(--rule); border-radius: 8px; font-size: 0.95rem; font-weight: 600; white-space: nowrap }
.toggle[aria-pressed="true"] { border-color: var(--direction); background: var(--direction); color: var(--leaf) }
