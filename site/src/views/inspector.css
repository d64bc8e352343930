.inspector { display: grid; gap: 0.45rem; padding: 0.6rem 0.7rem 0.7rem 1rem; font-size: 0.82rem; }

header, .field { display: flex; align-items: center; min-height: 1.9rem; }
h2 { flex: 1; margin: 0; font-size: 1.1rem; }

.field { justify-content: space-between; color: var(--tone); }
.field :global(label.inline) { color: inherit; gap: 0.5rem; }
.field :global(label.inline input) { width: 3.6rem; }

.shortfall { font-weight: 600; color: var(--overloaded); }

.key {
  display: flex;
  justify-content: space-between;
  margin: 0.2rem 0.3rem 0 0;
  font-size: 0.72rem;
  color: var(--muted-foreground);
}

.ladder { display: grid; gap: 2px; margin: 0 0 0 -0.3rem; padding: 0; list-style: none; }

.ladder li {
  --tone: var(--late);
  display: grid;
  grid-template-columns: 2.6rem 1fr;
  align-items: center;
  min-height: 3.1rem;
  margin: 0;
  padding: 0.2rem 0.5rem 0.2rem 0.2rem;
  border-radius: 8px;
}

.ladder .is-met { --tone: var(--shift); }

.ladder .is-need {
  background: color-mix(in srgb, var(--need) 9%, transparent);
  box-shadow: inset 0 0 0 1px var(--need);
}

.ladder .muted { font-size: 0.72rem; }

.count { text-align: center; font-size: 1.15rem; }
.share { display: flex; align-items: baseline; gap: 0.5rem; }
.share b { margin-right: auto; color: var(--tone); }
.share .is-overloaded { color: var(--overloaded); }
.tag { font-size: 0.72rem; font-weight: 600; color: var(--shift); }
.tag.need { color: var(--need); }

/* The tick across the meter marks the target. */
.meter {
  position: relative;
  height: 4px;
  margin: 1px 0 3px;
  border-radius: 2px;
  background: linear-gradient(to right, var(--tone) var(--share), var(--border) 0);
}

.meter::after {
  content: "";
  position: absolute;
  inset: -2px auto -2px var(--target);
  border-left: 1.5px solid var(--foreground);
}

@media screen and (min-width: 1121px) {
  .inspector { position: sticky; top: 0.75rem; }
}

@media print {
  .inspector { display: none; }
}
