section { min-height: 0; overflow-y: auto; scrollbar-width: thin; }

/* While there are more rows to scroll to, the bottom edge glows. */
section[tabindex] {
  background:
    linear-gradient(transparent, var(--panel) 40%) bottom / 100% 4rem no-repeat local,
    linear-gradient(transparent, #4a6455) bottom / 100% 1.6rem no-repeat scroll,
    var(--panel);
}

h2 small { font: 0.85rem var(--font-sans); }
.goal { margin-top: 0.2rem; font-size: 0.85rem; color: var(--muted-foreground); }

ul { display: grid; gap: 0.55rem; margin: 0.7rem 0 0; padding: 0; list-style: none; }
li { margin: 0; line-height: 1.25; }
b { color: hsl(var(--hue) 65% 76%); }
small { font-size: 0.78rem; color: var(--muted-foreground); font-variant-numeric: tabular-nums; }
.doing { color: var(--foreground); }
.wasted { color: var(--amber); }
.ends { display: flex; flex-wrap: wrap; justify-content: space-between; align-items: baseline; }
.ends { column-gap: 0.35rem; }
.ends > * { white-space: nowrap; }

.who button {
  position: relative;
  display: inline-block;
  width: auto;
  margin-inline: -0.25rem -0.1rem;
  padding: 0 0.25rem;
  border-radius: 5px;
}

.who b { text-decoration: underline dotted; text-underline-offset: 0.15em; }
.who [aria-pressed="true"] { background: hsl(var(--hue) 65% 76%); }
.who [aria-pressed="true"] b { color: var(--panel); text-decoration: none; }

.belly { height: 5px; margin: 2px 0; border-radius: 3px; background: var(--groove); }
.belly div { height: 100%; border-radius: 3px; background: hsl(var(--hue) 55% 62%); }

ul:has(.plan) { gap: 0.3rem; margin-top: 0.5rem; }
li:has(.plan) { padding-top: 0.15rem; border-top: 1px solid var(--groove); }
.plan, .waves { display: flex; align-items: center; justify-content: space-between; gap: 0.35rem; }
.plan > small { line-height: 1.1; }
.waves { flex: none; }
.segmented { flex-wrap: nowrap; gap: 0; padding: 0; background: var(--groove); }
.segmented button { width: 1.65rem; height: 1.5rem; min-height: 0; padding: 0; font-size: 0.8rem; }
.segmented [aria-pressed="true"] { background: #e9dfb8; color: var(--panel); }

/* These are big enough for a finger. */
@media (max-width: 60rem), (pointer: coarse) {
  .who button::after { content: ""; position: absolute; inset: -0.55rem -0.75rem; }
  li:has(.plan) { padding: 0.35rem 0 0.15rem; }
  .plan { margin-top: 0.25rem; }
  .segmented button { width: 2.4rem; height: 2.25rem; font-size: 0.95rem; }
}
