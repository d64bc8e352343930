.times { display: flex; flex-wrap: wrap; gap: 0.35rem; }

.no-changeovers, .swatch {
  border-inline: 1px dashed var(--muted-foreground);
  background: color-mix(in srgb, var(--muted-foreground) 18%, transparent);
}

/* It stands out above and below the bars, which may hide the rest of it. */
.no-changeovers { position: absolute; inset-block: -0.4rem -0.2rem; }
