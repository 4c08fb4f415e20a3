.report { border-top: 6px solid var(--verdict); overflow-wrap: anywhere; --verdict: var(--good) }
.failed { --verdict: var(--bad) }

h2 { display: flex; align-items: center; justify-content: center; gap: 0.5rem; outline: none; color: var(--verdict); font-size: 1.6rem }

.error { color: var(--muted-foreground); text-align: center }
.error b { display: block; color: var(--foreground); font-size: 3rem; line-height: 1.1 }

.outside { fill: var(--bad); opacity: 0.3 }
.inside { fill: var(--good); opacity: 0.7 }
.needle { fill: var(--foreground) }
text { fill: var(--muted-foreground); font-size: 7.5px; text-anchor: middle }

dl { display: grid; grid-template-columns: 1fr auto; gap: 0; margin: 0 }
dt, dd { margin: 0; padding-block: 0.45rem; border-bottom: 1px solid var(--rule) }
dd { font-family: var(--figures); text-align: end }
