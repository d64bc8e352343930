.table {
  display: grid;
  grid-template-columns: minmax(0, 1fr);
  gap: 0.4rem;
  padding: 0.4rem 1rem;
  font-size: 0.85rem;
}

.table :global(tr) { --row-background: var(--card); }
button { justify-content: start; margin-inline: -0.6rem; }
.overloaded { font-weight: 600; color: var(--overloaded); }

@media print {
  .table { border: none; }
  button { display: none; }
}
