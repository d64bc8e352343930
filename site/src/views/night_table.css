.table { display: grid; gap: 0.4rem; padding: 0.4rem; font-size: 0.85rem; }
button { justify-content: start; }
.overloaded { font-weight: 600; color: var(--overloaded); }

@media print {
  .table { border: none; }
  button { display: none; }
}
