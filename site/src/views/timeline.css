.timeline {
  --label-width: 8.5rem;
  --hatch: repeating-linear-gradient(135deg, var(--foreground) 0 2px, var(--card) 2px 5px);
  --dots: repeating-linear-gradient(90deg, var(--input) 0 2px, transparent 2px 5px);
  --thread: linear-gradient(var(--shown-days) 0 0) center / 100% 2px no-repeat;

  margin-inline: 0;
  padding: 1rem 1.25rem;
  overflow: hidden;
  border: 1px solid var(--border);
  border-radius: var(--radius);
  background: var(--card);
}

.plot { position: relative; padding-top: 1.3rem; }

.calendar { position: absolute; inset: 0 0 0 var(--label-width); }
.tick, .now { position: absolute; height: 100%; border-left: 1px solid var(--border); }
.tick span { display: block; padding-left: 0.3rem; color: var(--muted-foreground); font-size: 0.72rem; white-space: nowrap; }
.now { top: 1.2rem; height: calc(100% - 1.2rem); border-left: 1.5px solid var(--warning-mark); }

.rows { position: relative; }
.rows + .rows { border-top: 1px solid var(--input); }

.line { display: grid; grid-template-columns: var(--label-width) minmax(0, 1fr); align-items: center; }
.label { overflow: hidden; padding-right: 0.5rem; color: var(--muted-foreground); font-size: 0.8rem; text-overflow: ellipsis; white-space: nowrap; }
.track { position: relative; min-height: 1.5rem; }
.title .label { color: var(--foreground); font-weight: 700; }
.total { margin-block: 0.3rem 1.6rem; }
.total .label { color: var(--foreground); }

.bar { position: absolute; top: 50%; min-width: 3px; height: 0.85rem; border-radius: 3px; translate: 0 -50%; }
.listed { background: var(--hidden-days); }
.current { background: var(--shown-days); }
.gap { height: 0.7rem; background: var(--dots) center / 100% 2px no-repeat; }
.awaiting { border-right: 3px solid var(--foreground); border-radius: 0; background: var(--thread); }
.left-up { border: 1.5px dashed var(--destructive); }
.offer { height: 0.5rem; border: 1px solid var(--foreground); background: var(--hatch); }
.counted { background: var(--foreground); }

/* A bracket under each effort, which carries its total. */
.sum { position: absolute; top: 1.3rem; display: flex; justify-content: center; height: 0.7rem; border: solid var(--foreground); border-width: 0 1px 1px; }
.sum b { margin-top: 0.15rem; padding-inline: 0.35rem; height: 1rem; background: var(--card); font-size: 0.8rem; line-height: 1rem; white-space: nowrap; }

.replay { margin-block: 0.4rem 0.8rem; }
.replay input { position: absolute; top: 50%; margin: 0; translate: -0.5rem -50%; }

.key { margin: 0; }
.key-offer { --swatch: var(--hatch); }
.key-awaiting { --swatch: var(--thread); }
.key-gap { --swatch: var(--dots) center / 100% 2px no-repeat; }
.key-lowest { --swatch: repeating-linear-gradient(90deg, var(--success-mark) 0 4px, transparent 4px 6px) center / 100% 2px no-repeat; }
.key-cut { --swatch: radial-gradient(circle closest-side, var(--success) 90%, transparent); }

/* On a phone, each label goes above its row and every other month goes unnamed. */
@media (max-width: 44rem) {
  .timeline { --label-width: 0rem; padding-inline: 0.75rem 1.5rem; }
  .line { grid-template-columns: minmax(0, 1fr); }
  .title .label { padding-top: 0.4rem; }
  .tick:nth-child(even) span { display: none; }
}
