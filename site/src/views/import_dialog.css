/* The dialog is drawn inside the header, whose text doesn't wrap. */
:global(dialog.import) { width: min(50rem, calc(100vw - 2rem)); max-width: none; padding-bottom: 0; white-space: normal; }
:global(dialog.import td) { white-space: normal; overflow-wrap: anywhere; }
:global(dialog.import .problems td:first-child) { white-space: nowrap; }
.file-name { overflow-wrap: anywhere; }
h3 { margin: 0; font-size: 1rem; }
.problems, .addresses { --gap: 0.5rem; }

/* The buttons stay in view while a long preview scrolls. */
footer { position: sticky; bottom: 0; z-index: 5; display: flex; flex-wrap: wrap; justify-content: end; gap: 0.5rem; padding-block: 0.75rem 1.25rem; background: var(--popover); }

.column-guide { display: grid; grid-template-columns: max-content minmax(0, 1fr); align-items: baseline; gap: 0.3rem 1rem; margin: 0; font-size: 0.875rem; }
.column-guide dt { color: inherit; font-weight: 600; }
.column-guide dd { margin: 0; }
