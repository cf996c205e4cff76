a { color: inherit; font-size: .875rem; text-decoration: none }
a:hover { text-decoration: underline }

.heat {
  display: flex;
  align-items: baseline;
  justify-content: space-between;
  gap: .75rem;
  min-width: 9rem;
  padding: .35rem .7rem;
  border-radius: 5px;
  background: color-mix(in oklab, #e0452f var(--heat), transparent);
}
.heat small { color: inherit; font-size: .8rem }
@media (width < 40rem) { .heat { flex-direction: column; gap: 0; min-width: 6rem } }

.level-0 { --heat: 0%; color: var(--muted-foreground) }
.level-0 strong { font-weight: 400 }
.level-1 { --heat: 10% }
.level-2 { --heat: 22% }
.level-3 { --heat: 38% }
.level-4 { --heat: 60% }
