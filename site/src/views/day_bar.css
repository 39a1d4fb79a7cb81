.day-bar { position: relative; display: block; min-width: 7rem; height: 0.95rem; }
.day-bar span { position: absolute; left: 0; height: 100%; border-radius: 3px; }
.true { background: var(--hidden-days); }
.advertised { background: var(--shown-days); }
