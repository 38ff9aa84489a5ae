header { display: flex; align-items: baseline; justify-content: space-between; }

.tally { display: grid; grid-template-columns: repeat(3, 1fr); gap: 0; margin: 0.4rem 0 0.6rem; }
.tally div { display: flex; flex-direction: column-reverse; }
dt { font-size: 0.8rem; font-weight: 400; color: var(--muted-foreground); }
dd { margin: 0; font-size: 1.55rem; line-height: 1.15; font-variant-numeric: tabular-nums; }
.score { color: var(--amber); font-weight: 700; }

.verdict p { margin: 0.15rem 0 0.6rem; font-size: 0.85rem; }
.verdict .wave { font-size: 1rem; font-weight: 600; color: var(--amber); }

.controls { display: flex; gap: 0.4rem; outline: none; }
.controls button { flex: 1 1 0; min-height: 2.5rem; }
.controls [aria-pressed="false"] { background: var(--groove); }
.controls [aria-pressed="true"] { background: #e9dfb8; color: var(--panel); }
