.editor { display: grid; gap: 0.7rem; font-size: 0.88rem; }
h2 { margin: 0; }

.samples {
  display: grid;
  grid-template-columns: auto 1fr;
  gap: 0.2rem 0.7rem;
  margin: 0;
  font-size: 0.8rem;
}

.samples dt { white-space: nowrap; }
.samples dd { margin: 0; color: var(--muted-foreground); }

textarea { height: 13rem; field-sizing: fixed; font-family: ui-monospace, monospace; }
.feedback { min-height: 1.4rem; overflow-wrap: anywhere; }
footer { flex-wrap: wrap; }
.from-file { margin-right: auto; }
