.mark {
  position: absolute;
  width: 6px;
  height: 6px;
  translate: -50% 50%;
  border-radius: 50%;
  background: var(--foreground);
  opacity: 0.6;
}

.gap {
  position: absolute;
  inset-block: 0;
  container-type: inline-size;
  background: repeating-linear-gradient(135deg, var(--grid) 0 1.5px, transparent 1.5px 6px);
  text-align: center;
  font-size: 0.66rem;
  font-style: italic;
  color: var(--muted-foreground);
}

@container (max-width: 3.4rem) {
  .gap span { display: none; }
}
