.observer { display: flex; align-items: center; justify-content: space-between; gap: 0.5rem; padding: 0.6rem 0.9rem; border-radius: 12px; background: #1f3f63; color: white }

small { display: block; color: #cfe1f5; font-size: 0.82rem }
b { font: 700 clamp(1rem, 4.4vw, 1.5rem) var(--figures); word-spacing: -0.2em }

div { display: flex; gap: 0.35rem }
button { background: #fff2; color: white; white-space: nowrap }
button:hover { background: #fff4 }

@media (max-width: 36rem) {
  div { flex-direction: column }
}

@media print {
  .observer { display: none }
}
