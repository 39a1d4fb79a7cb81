.record {
  position: relative;
  display: grid;
  grid-template-columns: minmax(0, 2fr) minmax(0, 3fr);
  gap: 0.75rem 2rem;
  margin: 0;
  padding: 1rem 1.25rem;
  border-top: 1px solid var(--border);
}

.about { display: flex; flex-direction: column; gap: 0.5rem; }
.about :global(.flags:empty) { display: none; }
h4 { margin: 0; padding-inline-end: 2rem; font-size: 1rem; overflow-wrap: anywhere; }
.reference, .standing { margin: -0.4rem 0 0; color: var(--muted-foreground); font-size: 0.875rem; overflow-wrap: anywhere; }

.events { margin: 0; padding: 0; list-style: none; font-size: 0.9rem; }
.events li { display: flex; align-items: center; gap: 0.75rem; min-height: 2rem; margin: 0; }
.events li > span { flex: 1; overflow-wrap: anywhere; }
time { flex: 0 0 6rem; color: var(--muted-foreground); font-variant-numeric: tabular-nums; }

/* What hadn't happened yet on the day that's being looked at. */
.later { opacity: 0.45; }

@media (max-width: 44rem) {
  .record { grid-template-columns: minmax(0, 1fr); padding-inline: 0.9rem; }
}
