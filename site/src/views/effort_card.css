.effort { display: block; border: 1px solid var(--border); border-radius: var(--radius); background: var(--card); }
header { display: flex; flex-wrap: wrap; align-items: center; justify-content: space-between; gap: 0.75rem 2rem; margin: 0; padding: 1rem 1.25rem; }
h3 { margin: 0.35rem 0 0; font: 700 1.2rem var(--font-heading); }
ol { margin: 0; padding: 0; list-style: none; }

.figures dd { font-size: 1.3rem; }
.figures dt { max-width: none; }
.notes { flex-basis: 100%; margin: 0; color: var(--muted-foreground); font-size: 0.875rem; }
