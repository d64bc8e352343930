.times { display: flex; flex-wrap: wrap; gap: 0.35rem; }

.no-changeovers, .swatch { background: color-mix(in srgb, var(--minutes) 24%, transparent); }

/* It stands out above and below the bars, which may hide the rest of it. */
.no-changeovers { position: absolute; inset-block: -0.4rem -0.2rem; }

.unavoided { margin-top: 0.3rem; font-size: 0.82rem; color: var(--late); }

/* It shrinks to fit the narrowest bar. */
.changeover {
  display: inline-flex;
  flex: none;
  width: min(1.15em, 100%);
  margin-right: 0.25em;
  vertical-align: -0.2em;
  color: var(--late);
}

.changeover :global(svg) { width: 100%; height: auto; }

@container (max-width: 2.6rem) {
  .changeover { margin: 0; }
}
