.band {
  display: grid;
  grid-template-columns: var(--about-width) minmax(0, 1fr);
  column-gap: 2.5rem;
  padding: 0.8rem 1.6rem 0.5rem 1.1rem;
  break-inside: avoid;
}

.band:not(:first-child) { border-top: 1px solid var(--border); }

.about {
  display: flex;
  flex-direction: column;
  gap: 0.45rem;
  padding-bottom: 0.4rem;
  font-size: 0.82rem;
}

h2 { margin: 0; font-size: 0.98rem; color: var(--tone); }

.chart { container-type: inline-size; }

/* The background has a faint line at each hour. */
.plot {
  position: relative;
  min-height: var(--plot-height);
  background: linear-gradient(to right, var(--grid) 1px, transparent 1px)
    0 0 / calc(200% / var(--columns)) 100%;
  border-right: 1px solid var(--grid);
  user-select: none;
}

.spotlight {
  position: absolute;
  inset-block: 0;
  width: calc(100% / var(--columns));
  background: light-dark(transparent, #ffffff17);
}

.gridline { position: absolute; inset-inline: 0; border-top: 1px solid var(--grid); }
.gridline span { position: absolute; right: calc(100% + 0.45rem); translate: 0 -55%; }

.hours { position: relative; height: 1.25rem; }
.hours span { position: absolute; top: 0.25rem; translate: -50%; }
.hours.crowded span:nth-child(even) { display: none; }

/* A figure for each half hour stands on end if its column is too narrow for it. */
.plot :global(.half-hours > *) { container-type: inline-size; }

.gridline, .hours { font-size: 0.68rem; line-height: 1.3; color: var(--muted-foreground); }

@media screen and (max-width: 820px) {
  .band { grid-template-columns: minmax(0, 1fr); padding: 0.9rem 0.8rem 0.6rem; }
  .chart { margin: 0.7rem 0.5rem 0 1.3rem; }
}

@container (max-width: 30rem) {
  .hours.long span:nth-child(even), .hours.crowded span:not(:nth-child(4n + 1)) { display: none; }
}
