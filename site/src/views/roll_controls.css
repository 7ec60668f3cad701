.roll-controls { display: flex; align-items: center; gap: 1rem; padding: 0.6rem 1rem }
button { min-width: 8.5rem }
input { flex: 1; min-width: 0 }
.turns { white-space: nowrap }

@media (width < 640px) {
  .roll-controls { gap: 0.6rem; padding-inline: 0.6rem }
  button { min-width: 7.6rem; padding-inline: 0.5rem }
}
