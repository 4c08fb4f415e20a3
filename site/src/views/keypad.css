#readings { display: grid; gap: 0.2rem; outline: none }

.wire {
  display: flex;
  align-items: center;
  justify-content: space-between;
  gap: 0.3rem;
  height: 2.75rem;
  padding: 0 0.55rem;
  border: 2px solid transparent;
  border-radius: 8px;
}

.wire small { font-size: 0.8rem; color: var(--muted-foreground) }
.wire b { font: 400 1.5rem var(--figures); white-space: nowrap }
.wire:disabled { opacity: 0.25 }
.wire-middle b { font-weight: 700 }
.wire[aria-pressed="true"] { border-color: var(--direction); background: color-mix(in srgb, var(--direction) 8%, transparent) }
.wire.replacing[aria-pressed="true"] b { background: var(--direction); color: var(--leaf) }

/* The keys give up height so that the whole recorder fits on a phone. */
.keys { display: grid; grid-template: repeat(4, clamp(2.75rem, (100dvh - var(--beside-keys, 37.5rem)) / 4, 3.9rem)) / repeat(4, 1fr); gap: 0.5rem }

.keys button {
  display: grid;
  place-content: center;
  border-radius: 10px;
  background: #262a2e;
  box-shadow: 0 3px 0 #0009;
  color: white;
  font: 600 1.6rem var(--figures);
  touch-action: manipulation;
  user-select: none;
}

.keys button:active:enabled { translate: 0 2px; box-shadow: 0 1px 0 #0009 }
.keys button:is(.erase, .clear, .enter) { background: #4d535a; font: 600 1.05rem var(--font-sans) }
.keys button.erase { grid-area: 1 / 4; font-size: 1.4rem }
.keys button.clear { grid-area: 2 / 4 }
.keys button.enter { grid-area: 3 / 4 / 5 }
.keys button.ready { background: #17753c }
.keys button:disabled { opacity: 0.4 }
.digit-0 { grid-column: span 2 }
