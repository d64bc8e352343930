.roster {
  position: relative;
  display: grid;
  grid-template-columns: repeat(var(--columns), minmax(0, 1fr));
  align-items: center;
  row-gap: 3px;
  margin: 0 0 0.45rem;
  padding: 0;
  list-style: none;
}

li { margin: 0 1px; container-type: inline-size; }

.booking {
  position: relative;
  display: flex;
  align-items: center;
  justify-content: start;
  gap: 0.4rem;
  width: 100%;
  height: auto;
  min-height: 1.35rem;
  padding: 0 0.75rem;
  overflow: hidden;
  border-radius: 5px;
  background: var(--booked);
  color: var(--card);
  font-size: 0.75rem;
  line-height: 1.25;
  white-space: nowrap;
  cursor: grab;
  touch-action: pan-y;
}

/* These mark the ends that can be dragged. slide.stet has the same width. */
.booking::before, .booking::after {
  content: "";
  position: absolute;
  inset-block: 0;
  width: min(10px, 30%);
  background: linear-gradient(var(--card) 0 0) center / 2px 50% no-repeat;
  opacity: 0.5;
  cursor: ew-resize;
}

.booking::before { left: 0; }
.booking::after { right: 0; }

.booking:hover { background: color-mix(in srgb, var(--booked) 80%, var(--foreground)); }
.booking[aria-pressed="true"] { --booked: var(--late); }
.booking b { overflow: hidden; text-overflow: ellipsis; }

/* An end that's cut off by the opening hours is square and dashed. */
.starts-earlier { border-left: 2px dashed var(--card); border-start-start-radius: 0; border-end-start-radius: 0; }
.ends-later { border-right: 2px dashed var(--card); border-start-end-radius: 0; border-end-end-radius: 0; }

@container (max-width: 9rem) {
  .hours-booked { display: none; }
}

@container (max-width: 4rem) {
  .booking { justify-content: center; padding: 0 0.1rem; font-size: 0.66rem; }
  .booking::before, .booking::after { background: none; }
}

@container (max-width: 1.6rem) {
  .booking { padding: 0.2rem 0; font-size: min(0.66rem, 100cqi - 1px); }
  .booking b { max-height: 4rem; writing-mode: vertical-rl; rotate: 180deg; line-height: 1; }
}

@media (pointer: coarse) {
  .booking { min-height: 2rem; }
}
