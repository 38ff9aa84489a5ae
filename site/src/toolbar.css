fieldset {
  display: flex;
  flex-flow: row wrap;
  align-items: stretch;
  gap: 0.4rem 0.6rem;
  min-width: 0;
  margin: 0;
  padding: 0.4rem;
  border: 0;
  border-radius: 14px;
  background: var(--panel);
}

.seeds { display: grid; place-content: center; min-width: 3.2rem; text-align: center; line-height: 1.1; }
.seeds b { font-size: 1.45rem; color: var(--amber); }

.tools { display: flex; flex: 1 1 auto; gap: 0.2rem; }
.options { display: flex; gap: 0.1rem; }

button {
  height: auto;
  min-height: 3.2rem;
  padding: 0 0.4rem;
  gap: 0.2rem;
  border: 0;
  background: none;
  box-shadow: none;
}

button:hover:enabled { background: var(--groove); }
button[aria-pressed="true"], button[aria-pressed="true"]:hover { background: #e9dfb8; color: #1d2b25; }

.tools button { flex: 1 1 auto; gap: 0.35rem; text-align: start; line-height: 1.15; }
.tools small { display: block; color: inherit; opacity: 0.75; font-weight: 400; }
.tools canvas { width: 1.75rem; border-radius: 7px; background: #b3b56c; }
.options button { flex-direction: column; min-width: 2.7rem; font-size: 0.75rem; }

.hint { min-height: 2.6em; padding: 0 0.5rem; font-size: 0.875rem; line-height: 1.3; color: #d9d6bf; }

/* Seven tools and their names only just fit on a laptop. */
@container (width < 64rem) {
  .tools { gap: 0.1rem; }
  .tools button { padding: 0 0.3rem; gap: 0.25rem; font-size: 0.8rem; }
  .tools canvas { width: 1.45rem; }
}

/* Where all the names won't fit in one row, only the chosen tool shows its own. */
@container (40rem < width < 57.5rem) {
  .tools button[aria-pressed="false"] span { display: none; }
}

@container (width <= 40rem) {
  fieldset { justify-content: space-between; column-gap: 0.1rem; }
  .tools { display: grid; grid-template-columns: repeat(12, 1fr); flex-basis: 100%; order: -1; }
  /* Four tools share the first row, and three the second. */
  .tools button { grid-column: span 3; justify-content: start; font-size: min(0.78rem, 3.5cqw); }
  .tools button:nth-child(n + 5) { grid-column: span 4; }
  .tools small { font-size: inherit; }
  .tools canvas { width: min(1.75rem, 6.2cqw); }
  .hint { min-height: 3.9em; }
}
