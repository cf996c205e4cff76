.board { display: grid; grid-template-columns: repeat(4, minmax(0, 1fr)); gap: 1.5rem 1rem }
@media (width < 64rem) { .board { grid-template-columns: repeat(2, minmax(0, 1fr)) } }
@media (width < 38rem) { .board { grid-template-columns: minmax(0, 1fr) } }

section { display: flex; flex-direction: column; gap: .75rem }

h2 {
  display: flex;
  align-items: center;
  gap: .5rem;
  margin: 0;
  padding-bottom: .5rem;
  border-bottom: 2px solid var(--stage);
  color: var(--stage);
  font-size: 1.25rem;
}
h2 small { margin-inline-start: auto; color: inherit; font: 600 .9rem var(--font-sans) }

article { position: relative; display: grid; gap: .6rem; margin: 0; padding: 1rem }
article:hover, article:focus-within { border-color: var(--stage) }
h3 { margin: 0; font-size: .875rem }
a { color: inherit; text-decoration: none }
/* The link covers its whole card. */
a::after { content: ""; position: absolute; inset: 0 }
p { margin: 0; font-size: .85rem; overflow-wrap: anywhere }
.next { color: var(--stage); font-weight: 600 }

.vacant {
  padding: 1.5rem 1rem;
  border: 1px dashed var(--input);
  border-radius: var(--radius);
  color: var(--muted-foreground);
  text-align: center;
}
