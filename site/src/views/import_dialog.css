:global(dialog.import) { width: min(50rem, calc(100vw - 2rem)); max-width: none; }
h3 { margin: 0.4rem 0 0; font-size: 1rem; }
.problems, .addresses { --gap: 0.5rem; }
footer { display: flex; flex-wrap: wrap; justify-content: end; gap: 0.5rem; }
