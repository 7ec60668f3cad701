.tools {
  display: flex;
  flex-wrap: wrap;
  align-items: center;
  justify-content: space-between;
  gap: 0.4rem;
  padding: 0 0.9rem 0.5rem;
}

.segmented { background: var(--night) }
button { padding-inline: 0.6rem }
button[aria-pressed=true] { background: var(--stone); color: var(--night) }
label { display: flex; align-items: center; gap: 0.4rem; margin: 0 }
select { width: auto; background-color: var(--night) }
