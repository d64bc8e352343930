.stair { position: relative; display: flex; flex-direction: column; justify-content: end; }
.stair div { margin-left: 1px; }

.stair b {
  position: absolute;
  left: 50%;
  translate: -50% -2px;
  padding-inline: 1px;
  border-radius: 3px;
  background: color-mix(in srgb, var(--card) 85%, transparent);
  font-size: 0.76rem;
  line-height: 1;
  color: var(--need);
}

.needed {
  background: linear-gradient(
    color-mix(in srgb, var(--need) 62%, transparent),
    color-mix(in srgb, var(--late) 22%, transparent)
  );
}

.spare {
  background: repeating-linear-gradient(
    135deg,
    color-mix(in srgb, var(--shift) 55%, transparent) 0 1.5px,
    color-mix(in srgb, var(--shift) 12%, transparent) 1.5px 5px
  );
}

.short {
  background: repeating-linear-gradient(
    45deg,
    color-mix(in srgb, var(--overloaded) 75%, transparent) 0 1.5px,
    color-mix(in srgb, var(--overloaded) 22%, transparent) 1.5px 5px
  );
}

/* These stand under the plot, where they can't cover a low need's figure. */
.shortfall-room { height: 1.1rem; }

/* The plot gives up that room, so that the switch below doesn't move from under the pointer. */
:global(.tone-need .chart:has(.shortfall-room) .plot) { min-height: calc(var(--plot-height) - 1.1rem); }

.shortfall {
  position: absolute;
  top: calc(100% + 3px);
  left: 50%;
  translate: -50%;
  font-size: 0.72rem;
  font-style: normal;
  font-weight: 700;
  line-height: 1;
  color: var(--overloaded);
}

@container (max-width: 1.3rem) {
  .shortfall { font-size: 0.58rem; writing-mode: vertical-rl; rotate: 180deg; }
  .stair b { font-size: 0.62rem; }
  .stair b.long { writing-mode: vertical-rl; rotate: 180deg; translate: -50% -3px; }
}
