footer {
  display: grid;
  grid-template-columns: repeat(auto-fit, minmax(16rem, 1fr));
  gap: 1.2rem 2.5rem;
  max-width: var(--page-width);
  margin-inline: auto;
  padding: 1.4rem 2.15rem 2.5rem;
}

h2 { margin: 0 0 0.3rem; color: var(--stone); font: 600 1.1rem var(--font-heading) }
p { margin: 0; color: var(--muted-foreground); line-height: 1.55 }
.violet { color: #c9a9ff }
.red { color: #ff8791 }

@media (width < 56rem) {
  footer { padding-inline: 1.2rem }
}
