.stair { position: relative; display: flex; flex-direction: column; justify-content: end; }

.stair b {
  position: absolute;
  inset: auto 0 0;
  text-align: center;
  font-size: 0.74rem;
  line-height: 1.15;
}

.needed { background: color-mix(in srgb, var(--need) 30%, transparent); }

.spare {
  background: repeating-linear-gradient(
    135deg,
    color-mix(in srgb, var(--shift) 55%, transparent) 0 1.5px,
    color-mix(in srgb, var(--shift) 12%, transparent) 1.5px 5px
  );
}

.stair div { margin-inline: 1px 0; }

@media (max-width: 820px) {
  .stair b { font-size: 0.62rem; }
  .crowded .stair b { writing-mode: vertical-rl; rotate: 180deg; inset: auto auto 2px 50%; translate: -50%; }
}
