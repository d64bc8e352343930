.area { fill: var(--tone); opacity: 0.11; }

/* A finger can still scroll the page from the chart, though not from a point. */
.surface { position: absolute; inset: 0; cursor: ns-resize; touch-action: pan-y; outline: none; }
.surface:active { cursor: grabbing; }

.actions { --gap: 0.3rem; }
