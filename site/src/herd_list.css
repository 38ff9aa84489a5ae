section { min-height: 0; overflow-y: auto; }
h2 small { font: 0.85rem var(--font-sans); }
.goal { margin-top: 0.2rem; font-size: 0.85rem; color: var(--muted-foreground); }

ul { display: grid; gap: 0.55rem; margin: 0.7rem 0 0; padding: 0; list-style: none; }
li { margin: 0; line-height: 1.25; }
b { color: hsl(var(--hue) 65% 76%); }
small { font-size: 0.78rem; color: var(--muted-foreground); font-variant-numeric: tabular-nums; }
.doing { color: var(--foreground); }
.ends { display: flex; justify-content: space-between; align-items: baseline; }

.belly { height: 5px; margin: 2px 0; border-radius: 3px; background: var(--groove); }
.belly div { height: 100%; border-radius: 3px; background: hsl(var(--hue) 55% 62%); }
