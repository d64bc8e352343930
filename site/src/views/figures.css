.figures { display: grid; grid-template-columns: 1fr 1fr; gap: 0.7rem 0.75rem; margin: 0; }
dt { font-size: 0.75rem; color: var(--muted-foreground); }
dd { margin: 0; font-size: 0.75rem; line-height: 1.2; color: var(--muted-foreground); }
dd b { display: block; font-size: 1.75rem; letter-spacing: -0.02em; color: var(--tone); }

@media (min-width: 560px) and (max-width: 1120px), print {
  .figures { grid-template-columns: repeat(4, 1fr); }
}
