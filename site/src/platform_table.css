.rate { display: inline-flex; align-items: center; gap: .75rem; --ink: var(--ignored) }
.rate.has-failed { --ink: var(--failed) }
.digits small { color: var(--muted-foreground) }
@media (width >= 64rem) { .digits { min-width: 8rem } }

.bar { position: relative; width: clamp(4rem, 14vw, 12rem); height: 1px; background: var(--border) }
@media (width < 64rem) { .bar { display: none } }
.range, .dot { position: absolute; top: -4px; height: 9px; border-radius: 5px; background: var(--ink) }
.range { opacity: .25 }
.dot { width: 9px; translate: -50% }

.needed { display: inline-flex; align-items: center; gap: .5rem; --stage: var(--fixing) }
.needed.is-met { --stage: var(--passed) }
.needed :global(progress) { width: 5rem }
.needed span { min-width: 2.5rem }
