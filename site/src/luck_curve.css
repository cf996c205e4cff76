.curve { --ink: var(--fixing); margin: 0; padding: 1rem 1.25rem }
.curve.is-met { --ink: var(--passed) }

figcaption { display: flex; flex-wrap: wrap; align-items: baseline; gap: 0 .6rem; margin: 0 }
figcaption strong { color: var(--foreground); font-size: 1rem; overflow-wrap: anywhere }
figcaption small { color: var(--muted-foreground) }

.plot { position: relative; height: 10rem; margin: 1.9rem .5rem 1.6rem 2.6rem; font-size: .78rem }
.plot > span { position: absolute; white-space: nowrap }

svg { display: block; width: 100%; height: 100%; overflow: visible; box-shadow: -1px 1px var(--input) }
svg * { fill: none; vector-effect: non-scaling-stroke }
svg polygon { fill: var(--ink); opacity: .14 }
polyline { stroke: var(--ink); stroke-width: 2; stroke-linejoin: round }
path { stroke: var(--input); stroke-dasharray: 3 4 }

.level { right: calc(100% + .6rem); color: var(--muted-foreground); translate: 0 -50% }
.goal { top: calc(100% + .35rem); font-weight: 600; translate: -50% }

.now {
  width: 11px;
  height: 11px;
  border-radius: 50%;
  background: var(--ink);
  box-shadow: 0 0 0 2px var(--card);
  translate: -50% -50%;
}
.now b {
  position: absolute;
  bottom: 12px;
  left: 8px;
  padding-inline: .2rem;
  background: var(--card);
  color: var(--ink);
}
.now.is-late b { inset: auto -8px 24px auto }
