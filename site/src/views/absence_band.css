select { min-height: 1.8rem; padding-block: 0; font-size: inherit; }

.strain { position: relative; display: flex; flex-direction: column; justify-content: end; }
.strain > div { margin-left: 1px; }
.strain b { position: absolute; inset: auto 0 0; text-align: center; font-size: 0.72rem; }
.strain b { text-shadow: 0 0 2px var(--card), 0 0 2px var(--card), 0 0 3px var(--card); }
.unaffected { opacity: 0.5; }

.meets {
  background: linear-gradient(
    color-mix(in srgb, var(--shift) 34%, transparent),
    color-mix(in srgb, var(--shift) 8%, transparent)
  );
  border-top: 2px solid var(--shift);
}

.misses {
  background: linear-gradient(
    color-mix(in srgb, var(--late) 48%, transparent),
    color-mix(in srgb, var(--late) 12%, transparent)
  );
  border-top: 2px solid var(--late);
}

.overloaded {
  background: repeating-linear-gradient(
    135deg,
    color-mix(in srgb, var(--overloaded) 55%, transparent) 0 3px,
    color-mix(in srgb, var(--overloaded) 38%, transparent) 3px 6px
  );
}

.strain .overloaded {
  display: flex;
  align-items: end;
  justify-content: center;
  height: 100%;
  padding-bottom: 4px;
}

.overloaded span {
  writing-mode: vertical-rl;
  rotate: 180deg;
  font-size: 0.72rem;
  font-weight: 700;
  line-height: 1;
}

.target {
  position: absolute;
  inset-inline: 0;
  border-top: 1px dashed var(--foreground);
  opacity: 0.55;
}

.swatch { flex: none; }

.rank {
  display: inline-grid;
  place-content: center;
  width: 1rem;
  height: 1rem;
  border-radius: 50%;
  background: var(--foreground);
  color: var(--card);
  font-size: 0.68rem;
  font-style: normal;
  font-weight: 700;
}

.strain .rank { position: absolute; top: 1px; left: 50%; translate: -50%; }

.verdict { margin: 0.5rem 0; font-size: 0.85rem; }

.worst {
  display: grid;
  grid-template-columns: repeat(auto-fill, minmax(max(8.5rem, 22%), 1fr));
  gap: 0.5rem;
  margin: 0 0 0.5rem;
  padding: 0;
  list-style: none;
}

.worst li {
  margin: 0;
  padding: 0.5rem 0.6rem;
  border-radius: 8px;
  background: color-mix(in srgb, var(--tone) 9%, transparent);
}

.worst .is-overloaded { --tone: var(--overloaded); }

.worst h3 {
  display: flex;
  align-items: center;
  gap: 0.35rem;
  margin: 0 0 0.15rem;
  font-size: 0.85rem;
}

.worst .drop { font-size: 0.9rem; }
.worst .drop b { color: var(--tone); }
.worst .muted { font-size: 0.73rem; }

@container (max-width: 1.1rem) {
  .strain b, .overloaded span { font-size: 0.58rem; font-weight: 400; }
  .strain .rank { width: 0.8rem; height: 0.8rem; font-size: 0.58rem; }
}

@container (max-width: 0.7rem) {
  .strain b {
    inset: auto auto 0 50%;
    margin-bottom: 3px;
    translate: -50%;
    writing-mode: vertical-rl;
    rotate: 180deg;
    line-height: 1;
  }
}
