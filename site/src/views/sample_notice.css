.sample-notice { color: var(--muted-foreground); font-size: 0.875rem; }
