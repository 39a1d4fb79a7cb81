.listing {
  position: relative;
  display: flex;
  flex-direction: column;
  gap: 0.7rem;
  margin: 0;
  padding: 0 1rem 1.1rem;
  overflow: hidden;
  border: 1px solid var(--border);
  border-radius: var(--radius);
  background: var(--card);
  transition: box-shadow 0.15s;
}

.listing:hover { box-shadow: 0 6px 22px rgb(40 30 10 / 0.13); }
.listing:has(a:focus-visible) { outline: 2px solid var(--ring); }

.picture { position: relative; margin: 0 -1rem 0.2rem; }
.picture :global(.facade) { display: block; width: 100%; height: auto; aspect-ratio: 320 / 114; }
.picture :global(.flags) { position: absolute; inset: 0.6rem auto auto 0.6rem; flex-direction: column; align-items: start; }

hgroup { display: block; }
hgroup p { margin: 0.1rem 0 0; color: var(--muted-foreground); font-size: 0.85rem; overflow-wrap: anywhere; }
h2 { margin: 0; font-size: 1.2rem; overflow-wrap: anywhere; }
h2 a { color: inherit; text-decoration: none; outline: none; }

/* The whole card is the link. */
h2 a::after { content: ""; position: absolute; inset: 0; }

.price { margin: 0; }
.price strong { font-size: 1.05rem; }
.price small { color: var(--muted-foreground); }

.days { padding: 0.6rem 0.75rem 0.8rem; border-radius: 0.5rem; background: var(--paper); }
dl { display: flex; justify-content: space-between; margin: 0 0 0.5rem; }
dl div { display: block; }
dl div:last-child { text-align: end; }
dt { color: var(--muted-foreground); font-size: 0.75rem; }
dd { margin: 0; font: 700 1.35rem/1.2 var(--font-heading); }
.longer dd { color: var(--hidden-days-text); }

.strip { position: relative; height: 0.5rem; background: linear-gradient(var(--input), var(--input)) center / 100% 1px no-repeat; }
.strip :global(div) { position: absolute; min-width: 3px; height: 100%; border-radius: 2px; }
.strip :global(.other) { background: var(--hidden-days); }
.strip :global(.own) { background: var(--shown-days); }
