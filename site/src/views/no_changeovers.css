.times { display: flex; flex-wrap: wrap; gap: 0.35rem; }

.no-changeovers, .swatch { background: color-mix(in srgb, var(--minutes) 24%, transparent); }

/* It stands out above and below the bars, which may hide the rest of it. */
.no-changeovers { position: absolute; inset-block: -0.4rem -0.2rem; }
