.heading { display: flex; flex-wrap: wrap; align-items: center; gap: 1rem 1.25rem; padding-block: 0.5rem; }
.heading hgroup { flex: 1 1 12rem; }
.heading :global(.facade) { width: 8rem; height: 5rem; border-radius: var(--radius); }

.part { --gap: 0.7rem; padding-top: 1.25rem; }
.part h2 { margin: 0; overflow-wrap: anywhere; }

.not-yet { display: block; border: 1px dashed var(--input); border-radius: var(--radius); }
.not-yet h3 { margin: 0; padding: 0.75rem 1.25rem; color: var(--muted-foreground); font-size: 0.9rem; }
.not-yet ol { margin: 0; padding: 0; list-style: none; }
