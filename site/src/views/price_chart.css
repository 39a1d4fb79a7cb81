.prices { position: relative; height: 7rem; margin-block: 1.7rem 1rem; }
.low { height: 2.25rem; }
svg { position: absolute; width: 100%; height: 100%; overflow: visible; }
polyline { fill: none; stroke-linejoin: round; vector-effect: non-scaling-stroke; }

.lowest { stroke: var(--success-mark); stroke-width: 1.5; stroke-dasharray: 4 3; }
.asking { stroke: var(--hidden-days); stroke-width: 3; }
.current { stroke: var(--shown-days); }

.point {
  position: absolute;
  width: 0.7rem;
  height: 0.7rem;
  border: 2px solid var(--foreground);
  border-radius: 50%;
  background: var(--card);
  translate: -50% -50%;
}

.point-true_cut { border-color: var(--success); background: var(--success); }
.point-sale { border-radius: 2px; background: var(--foreground); }

b { position: absolute; bottom: 0.55rem; left: 0.45rem; font-size: 0.75rem; line-height: 1; text-shadow: 0 0 3px var(--card), 0 0 3px var(--card); }
.point-sale b { bottom: -0.15rem; left: 0.8rem; }
