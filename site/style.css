@import "stet/look";

@palette { color: #1f5f6b; gray: warm }

:root {
  --radius: 0.65rem;
  --font-heading: "Iowan Old Style", Charter, Georgia, "Liberation Serif", serif;
  --paper: light-dark(#f8f5ee, #171614);

  /* Everywhere on the page, teal is what a listing admits to and orange is what it leaves out. */
  --shown-days: light-dark(#1f6f7c, #62b8c4);
  --hidden-days: light-dark(#e5833c, #e8924f);
  --hidden-days-text: light-dark(#ad4a0b, #f2a569);
}

body { background: var(--paper); }
h1 { font-size: clamp(1.75rem, 4vw, 2.6rem); line-height: 1.1; letter-spacing: -0.015em; overflow-wrap: anywhere; }
h2 { font-family: var(--font-heading); font-size: 1.4rem; font-weight: 700; }
.tools { --gap: 0.1rem; flex-wrap: nowrap; }
.brand { font-family: var(--font-heading); font-size: 1.15rem; }

/* A screen's heading, with its main figures beside it. */
.lede { display: flex; flex-wrap: wrap; align-items: end; justify-content: space-between; gap: 1.25rem 3rem; padding-block: 0.9rem 0.7rem; }
.lede hgroup { flex: 1 1 24rem; }
.lede hgroup p { max-width: 40rem; margin-top: 0.6rem; font-size: 1rem; }

.figures { display: flex; flex-wrap: wrap; gap: 0.75rem 1.25rem; margin: 0; }
.figures > div { display: flex; flex-direction: column-reverse; justify-content: start; padding-inline-start: 0.85rem; border-inline-start: 2px solid var(--border); }
.figures dt { max-width: 7rem; color: var(--muted-foreground); font-size: 0.8rem; line-height: 1.3; }
.figures dd { margin: 0; font: 700 1.7rem/1.25 var(--font-heading); white-space: nowrap; }

@media (max-width: 44rem) {
  .lede .figures { flex-wrap: nowrap; gap: 0.6rem; }
  .lede .figures > div { padding-inline-start: 0.6rem; }
  .lede .figures dd { font-size: 1.3rem; }
}

.finder { flex: 0 1 15rem; width: auto; }
.cards { display: grid; grid-template-columns: repeat(auto-fill, minmax(min(17rem, 100%), 1fr)); gap: 1.1rem; padding: 0; list-style: none; }

/* A drawing's key. Each entry sets --swatch. */
.key { display: flex; flex-wrap: wrap; gap: 0.3rem 1.1rem; color: var(--muted-foreground); font-size: 0.8rem; }
.key > span::before { content: ""; display: inline-block; width: 1rem; height: 0.55rem; margin-inline-end: 0.4rem; border-radius: 2px; background: var(--swatch); }
.key-shown { --swatch: var(--shown-days); }
.key-hidden { --swatch: var(--hidden-days); }

.field-pair { display: grid; grid-template-columns: repeat(auto-fit, minmax(9rem, 1fr)); gap: 1rem; }
.forecast { padding: 0.6rem 0.8rem; border-inline-start: 3px solid var(--shown-days); background: var(--selected); font-size: 0.9rem; }
.forecast:empty { display: none; }

.panel { --row-background: var(--card); --background: var(--card); padding: 1rem 1.25rem; border: 1px solid var(--border); border-radius: var(--radius); background: var(--card); }
