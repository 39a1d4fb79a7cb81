.rule-bar {
  display: flex;
  flex-wrap: wrap;
  align-items: center;
  gap: 0.4rem 1rem;
  padding: 0.45rem 0.9rem;
  border: 1px solid var(--border);
  border-radius: var(--radius);
  background: var(--card);
  font-size: 0.875rem;
}

.in-past { border-color: var(--warning-mark); background: var(--warning-soft); }

.gap { display: flex; flex: 0 1 30rem; align-items: center; gap: 0.5rem; font-weight: 400; }
.gap span { flex: 0 0 13.2rem; white-space: nowrap; }
.gap input { flex: 1; min-width: 4rem; }

.viewed-day { display: flex; align-items: center; gap: 0.75rem; margin-inline-start: auto; }
.viewed-day label { display: flex; align-items: center; gap: 0.5rem; font-weight: 400; white-space: nowrap; }
.viewed-day input { width: auto; }

@media (min-width: 60rem) {
  .rule-bar { position: sticky; top: calc(var(--look-bars) + 0.4rem); z-index: 5; box-shadow: 0 2px 10px rgb(40 30 10 / 0.06); }
}
