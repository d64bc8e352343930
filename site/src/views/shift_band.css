/* A dense grid puts each shift in the first lane that has room for it. */
.lanes {
  position: relative;
  display: grid;
  grid-template-columns: repeat(var(--columns), minmax(0, 1fr));
  grid-auto-flow: dense;
  align-items: center;
  row-gap: 3px;
  margin: 0;
  padding: 0;
  list-style: none;
}

li { position: relative; margin: 0 1px; container-type: inline-size; }

.bar {
  display: flex;
  flex-wrap: wrap;
  align-items: center;
  width: 100%;
  height: auto;
  min-height: 1.25rem;
  gap: 0;
  justify-content: start;
  padding: 0 0.35rem;
  overflow: hidden;
  border-left: 3px solid var(--shift);
  border-radius: 3px 10px 10px 3px;
  background: color-mix(in srgb, var(--shift) 22%, var(--card));
  font-size: 0.75rem;
  line-height: 1.25;
  white-space: nowrap;
}

.bar:hover { background: color-mix(in srgb, var(--shift) 34%, var(--card)); }
.bar[aria-pressed="true"] { --shift: var(--late); outline: 1px dashed var(--late); }

.bar.faint {
  border-left-color: color-mix(in srgb, var(--shift) 35%, transparent);
  background: color-mix(in srgb, var(--shift) 7%, var(--card));
  color: var(--muted-foreground);
}

.until { opacity: 0.75; }
.gain { margin-left: 0.45rem; font-weight: 600; color: var(--shift); }
.gain-note { font-size: 0.75rem; }

.people {
  margin-left: 0.45rem;
  padding: 0 0.3rem;
  border-radius: 1rem;
  background: var(--shift);
  color: var(--card);
  font-weight: 700;
  line-height: 1.25;
}

/* This is under a short bar, and at the end of a long one. */
.book {
  display: block;
  width: 100%;
  height: auto;
  min-height: 1.25rem;
  padding: 0;
  border-radius: 10px;
  font-size: 0.72rem;
  font-weight: 600;
  line-height: 1.25;
  text-align: center;
  color: var(--tone);
  box-shadow: inset 0 0 0 1px color-mix(in srgb, var(--tone) 55%, transparent);
}

.book:hover { background: var(--tone); color: var(--card); }

@media screen {
  @container (min-width: 7.6rem) {
    .bar { padding-right: 2.8rem; }
    .book { position: absolute; inset: 0 0 0 auto; width: 2.7rem; }
  }
}

@container (max-width: 7.5rem) {
  .until { display: none; }
  .bar { padding: 0 0.1rem; font-size: 0.66rem; }
  .gain { margin-left: 0.15rem; }
  .people { margin-left: 0.15rem; padding: 0 0.15rem; }
}

@container (max-width: 4rem) {
  .people { padding: 0; background: none; color: var(--shift); }
}

/* A count that's cut short reads as fewer people, so a bar's words wrap, or else stand on end. */
@container (max-width: 2.6rem) {
  .bar {
    flex-flow: column-reverse;
    justify-content: end;
    gap: 0.2rem;
    padding: 0.2rem 0;
    border-left-width: 1px;
    border-radius: 3px;
    font-size: min(0.66rem, 100cqi - 1px);
  }

  .bar b, .people, .gain { margin: 0; writing-mode: vertical-rl; rotate: 180deg; line-height: 1; }

  .book {
    padding: 0.2rem 0;
    border-radius: 3px;
    writing-mode: vertical-rl;
    rotate: 180deg;
    font-size: min(0.66rem, 100cqi - 1px);
    line-height: 1;
  }
}

/* A long note makes the plot taller. */
p.plot-note { position: relative; min-height: var(--plot-height); }
.plot-note.under-bars { min-height: 0; padding: 0.5rem 1rem; }

.swatch.booked { background: var(--booked); }

.swatch.proposed {
  border-left: 3px solid var(--shift);
  background: color-mix(in srgb, var(--shift) 22%, var(--card));
}

.lengths { display: grid; grid-template-columns: repeat(6, 1fr); gap: 3px; }

.lengths button {
  min-height: 1.55rem;
  padding: 0;
  border-radius: 5px;
  font-size: 0.75rem;
  color: var(--muted-foreground);
}

.lengths button[aria-pressed="true"] {
  border-color: var(--shift);
  background: var(--shift);
  color: var(--card);
  font-weight: 700;
}

@media (pointer: coarse) {
  .lengths button { min-height: 2.25rem; }
}

@media print {
  .book { display: none; }
}
