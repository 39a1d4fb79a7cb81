.listing-actions { --gap: 0.4rem; }
.listing-actions > button:not(.corner) { margin-top: 0.4rem; }

/* The menu sits in the corner of the listing's record, above the entries' own buttons. */
.corner { position: absolute; top: 1rem; right: 1.25rem; }

@media (max-width: 44rem) {
  .corner { right: 0.9rem; }
}
