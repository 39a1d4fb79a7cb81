.listing-actions { --gap: 0.4rem; justify-content: end; margin-top: 0.3rem; }
