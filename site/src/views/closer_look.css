.closer { padding-top: 1rem; }
.closer h2 { margin: 0; }
.closer select { width: auto; max-width: 100%; }
.columns { --column-width: 22rem; align-items: stretch; }
h3 { margin: 0; }

.understated { display: grid; grid-template-columns: minmax(0, 10rem) minmax(7rem, 1fr) auto; gap: 0.65rem 0.75rem; margin: 0; padding: 0; list-style: none; font-size: 0.875rem; }
.understated li { display: grid; grid-column: 1 / -1; grid-template-columns: subgrid; align-items: center; margin: 0; }
.understated a { overflow: hidden; text-overflow: ellipsis; white-space: nowrap; }
.understated .number { text-align: end; }

.gap-columns { display: flex; gap: 2px; }
.gap-columns button { display: block; flex: 1; min-width: 0; padding: 1.5rem 0.3rem 0.2rem; border-radius: 0.4rem; font-size: 0.8rem; text-align: center; }
.gap-columns button:hover { background: var(--muted); }
.gap-columns button[aria-pressed="true"] { background: var(--selected); font-weight: 700; outline: 1px solid var(--shown-days); }

.column { position: relative; display: block; height: 9.5rem; margin-bottom: 0.25rem; }
.column > span { position: absolute; inset: auto 0 0; display: flex; justify-content: center; border-radius: 3px; }
.column b { margin-top: -1.25rem; }
.true { background: var(--hidden-days); }
.advertised { background: var(--shown-days); }
