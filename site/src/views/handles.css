.handle, .suggestion {
  cursor: grab;
  touch-action: none;
  position: absolute;
  width: 14px;
  height: 14px;
  translate: -50% 50%;
  border: 2px solid var(--card);
  border-radius: 50%;
  background: var(--tone);
  box-shadow: 0 0 0 1.5px var(--tone);
}

/* This makes a point easier to catch than it looks. */
.handle::before, .suggestion::before {
  content: "";
  position: absolute;
  inset: -10px;
  border-radius: 50%;
}

.handle:hover { box-shadow: 0 0 0 6px color-mix(in srgb, var(--tone) 40%, transparent); }

.suggestion {
  width: 11px;
  height: 11px;
  border: 1.5px solid var(--tone);
  background: var(--card);
  box-shadow: none;
}

.suggestion.taken { visibility: hidden; }

.handle span {
  position: absolute;
  bottom: calc(100% + 5px);
  left: 50%;
  translate: -50%;
  padding: 0 0.25rem;
  border-radius: 4px;
  background: color-mix(in srgb, var(--card) 80%, transparent);
  font-size: 0.72rem;
  font-weight: 600;
  line-height: 1.25;
  color: var(--tone);
  pointer-events: none;
}
