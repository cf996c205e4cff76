.ledger { display: grid; gap: 1rem }
article, ol, li, p, h3 { margin: 0 }

h3 { display: flex; flex-wrap: wrap; align-items: baseline; gap: 0 .75rem; padding: .75rem 1rem }
h3 span { font: 700 1.15rem var(--font-heading) }
h3 small { color: var(--muted-foreground); font-size: .9rem; font-weight: 400 }

ol { padding: 0; list-style: none }
li {
  display: grid;
  grid-template-columns: 10.5rem minmax(0, 1fr) auto auto;
  align-items: center;
  gap: 0 .75rem;
  padding-inline: 1rem .5rem;
  border-top: 1px solid var(--border);
}

time { color: var(--muted-foreground); font-size: .85rem }

/* This is the red margin of a ruled notebook. */
.what {
  padding: .65rem 0 .65rem 1rem;
  border-left: 3px double color-mix(in oklab, var(--failed) 35%, transparent);
  overflow-wrap: anywhere;
}
.remark { font: italic 1rem var(--font-heading) }
strong { font-weight: 500 }
:is(.role-fix, .role-failure) strong { color: var(--role); font-weight: 600 }
.role-struck .what { color: var(--muted-foreground); text-decoration: line-through }

.role {
  padding: .1rem .6rem;
  border-radius: 1rem;
  background: color-mix(in oklab, var(--role) 13%, transparent);
  color: var(--muted-foreground);
  font-size: .78rem;
}
:is(.role-fix, .role-failure, .role-evidence) .role { color: var(--role); font-weight: 600 }

/* A fold's entries keep the columns of the other rows. */
.fold > ol { grid-column: 1 / -1; margin-inline: -1rem -.5rem; background: var(--background) }

@media (width < 44rem) {
  li { grid-template-columns: minmax(0, 1fr) auto auto; gap: 0 .25rem; padding-top: .4rem }
  .what { grid-area: 2 / 1 / 3 / -1; padding: 0 0 .65rem; border: 0 }
}
