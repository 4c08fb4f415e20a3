.recorder {
  display: grid;
  grid-template-columns: minmax(0, 1fr);
  gap: 0.5rem;
  padding: 0.75rem;
  border-radius: 20px;
  background: var(--yellow);
  box-shadow: inset 0 -4px 0 #0002, inset 0 2px 0 #fff5, 0 6px 18px #0002;
  --direction: var(--back);
}

.looking-ahead { --direction: var(--fore) }
.looking-aside { --direction: var(--side) }

.screen { display: grid; grid-template-columns: minmax(0, 1fr); gap: 0.5rem; padding: 0.6rem; border: 3px solid #262a2e; border-radius: 12px; background: var(--leaf) }

header { display: flex; align-items: center; justify-content: space-between; gap: 0.5rem; white-space: nowrap }
h2 { display: flex; align-items: center; gap: 0.35rem; min-width: 0; margin: 0; color: var(--direction); font: 700 1.15rem var(--font-sans) }
h2 span { overflow: hidden; text-overflow: ellipsis; white-space: nowrap }

footer { display: flex; gap: 0.5rem }

footer button {
  display: flex;
  flex: 1;
  align-items: center;
  justify-content: center;
  gap: 0.4rem;
  height: 2.75rem;
  border: 2px solid;
  border-radius: 10px;
  color: #1b1e21;
  font-weight: 600;
}

footer button:hover:enabled { background: #fff4 }
footer button:disabled { opacity: 0.35 }

.sighting { display: grid; grid-template-columns: minmax(0, 8.6rem) 1fr; gap: 0.5rem; align-items: center }
