/* A change may be made far down a long screen, so this stays in view in place of the rule bar. */
.unsaved { position: sticky; top: 3.65rem; z-index: 6; }
:global(.unsaved ~ .rule-bar) { position: static; }

.unsaved .row { flex: 1; }
.unsaved p { flex: 1 1 18rem; max-width: none; margin: 0; }
