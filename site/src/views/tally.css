.tally {
  display: grid;
  grid-template-columns: repeat(2, minmax(0, 1fr));
  gap: 1px;
  margin: 0;
  overflow: hidden;
  border: 1px solid var(--rule);
  border-radius: 12px;
  background: var(--rule);
}

@media print, (min-width: 72rem) {
  .tally { grid-template-columns: repeat(4, minmax(0, 1fr)) }
}

.tally > div { display: block; padding: 0.75rem 1rem; background: var(--leaf) }
dt, dd { margin: 0; color: var(--muted-foreground); font-size: 0.82rem; font-weight: 400 }
dt { overflow: hidden; text-overflow: ellipsis; white-space: nowrap }
dt + dd { display: flex; flex-wrap: wrap; align-items: center; column-gap: 0.6rem; color: var(--foreground); font-size: 1.5rem; font-weight: 700 }

.vial { width: 4rem; stroke: #39451a }
.vial rect { fill: #c3e04a }
.vial ellipse { fill: #fbffe6; stroke-width: 0.5; transition: cx 0.5s }
