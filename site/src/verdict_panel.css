.verdict { display: grid; grid-template-columns: repeat(2, minmax(0, 1fr)); overflow: hidden }
@media (width < 52rem) { .verdict { grid-template-columns: minmax(0, 1fr) } }

.finding {
  display: grid;
  align-content: center;
  gap: .9rem;
  padding: clamp(1.1rem, 3vw, 2rem);
  background: color-mix(in oklab, var(--stage) 8%, var(--card));
  overflow-wrap: anywhere;
}
.finding:only-child { grid-column: 1 / -1 }
.finding > * { margin: 0 }
h2 { font-size: clamp(1.5rem, 3.2vw, 2.1rem); line-height: 1.15 }

.stamp {
  display: flex;
  align-items: center;
  justify-self: start;
  gap: .4rem;
  padding: .2rem .65rem;
  border: 3px double;
  border-radius: 6px;
  color: var(--stage);
  font-size: .8rem;
  font-weight: 700;
  letter-spacing: .09em;
  text-transform: uppercase;
  rotate: -2deg;
}

dl { display: grid; grid-template-columns: repeat(2, minmax(0, 1fr)); margin: 0 }
dl > div { padding: 1.1rem 1.25rem; box-shadow: -1px 0 var(--border), 0 -1px var(--border) }
dt { color: var(--foreground); font-size: .85rem; font-weight: 600 }
dd { margin: 0; overflow-wrap: anywhere }
.figure { font-size: 1.9rem; font-weight: 600; line-height: 1.3 }
.note { color: var(--muted-foreground); font-size: .82rem }
