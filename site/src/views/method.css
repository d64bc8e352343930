footer {
  display: grid;
  grid-template-columns: repeat(auto-fit, minmax(16rem, 1fr));
  gap: 1rem 2.5rem;
  padding: 0.75rem 1.1rem 0;
  font-size: 0.82rem;
}

h2 { margin: 0 0 0.25rem; font-size: inherit; }
p { color: var(--muted-foreground); }
