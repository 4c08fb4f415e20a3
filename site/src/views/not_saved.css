/* It can come in the middle of a reading, so it takes no room, and the keys never move under a
   finger. It lies between the heading's two buttons, next to the one that has the download. */
.not-saved { position: sticky; top: 0.4rem; z-index: 10; height: 0; margin-inline: 2.6rem }

p {
  max-width: 20rem;
  margin-inline-start: auto;
  padding: 0.35rem 0.6rem;
  border-radius: 8px;
  background: var(--bad);
  color: var(--leaf);
  font-size: 0.85rem;
  font-weight: 600;
  line-height: 1.2;
}

@media print {
  .not-saved { display: none }
}
