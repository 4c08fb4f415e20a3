.home { display: grid; grid-template-columns: minmax(0, 1fr); gap: 1.5rem; max-width: 60rem; margin-inline: auto }

header { display: grid; justify-items: center; gap: 1rem; padding-block: 1.5rem 0.5rem; text-align: center }
header h1 { font-size: clamp(2.1rem, 6vw, 3.5rem); line-height: 1.05 }
header p { max-width: 38rem; font-size: 1.1rem; line-height: 1.5; color: var(--muted-foreground) }
header .row { justify-content: center }
header button { min-height: 2.75rem; padding-inline: 1.1rem; font-size: 1rem }
header button:not(.primary) { border: 1px solid var(--rule); background: var(--leaf) }

.unread { display: grid; justify-items: start; gap: 0.6rem }

.runs { margin: 0; padding: 0; list-style: none }
.runs li { margin: 0; border-top: 1px solid var(--rule) }
.runs button { display: grid; grid-template-columns: minmax(0, 1fr) auto; gap: 0.1rem 1rem; width: 100%; padding: 0.7rem 0.4rem; text-align: start }
.runs button:hover { background: var(--paper) }
.runs strong { overflow-wrap: anywhere }
.runs .badge { grid-area: 1 / 2 / 3; align-self: center }

.steps { display: grid; grid-template-columns: repeat(auto-fit, minmax(14rem, 1fr)); gap: 1rem 2rem; margin: 0; padding: 0 0.5rem; list-style: none }
.steps li { margin: 0; font-size: 0.95rem; line-height: 1.45 }
.back { color: var(--back) }
.fore { color: var(--fore) }
.close { color: var(--good) }
