.findings {
  display: flex;
  flex: 1;
  flex-direction: column;
  justify-content: space-between;
  gap: 0.6rem;
  padding: 0.7rem 0.9rem;
  border-top: 1px solid var(--rule);
}

.notes { display: grid; gap: 0.35rem }
.note { display: flex; gap: 0.5rem; margin: 0 }
.note :global(svg) { flex: none; margin-top: 0.2em }
.clear { color: #8fdcae }
.digs { color: #ff8791 }
.correction { color: #c9a9ff }
.remedies { margin-inline-start: 1.5rem }

dl { display: flex; justify-content: space-between; gap: 0.8rem; margin: 0 }
dl > div { display: block }
dt { color: var(--muted-foreground); font-size: 0.8rem }
dd { margin: 0; color: var(--stone); font-size: 1.05rem; font-variant-numeric: tabular-nums; white-space: nowrap }
