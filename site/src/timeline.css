.timeline {
  --lane: 3.6rem;
  --top: 1.75rem;
  display: grid;
  grid-template-columns: fit-content(30%) minmax(0, 1fr);
  gap: .75rem 1rem;
  margin-inline: 0;
  padding: 1rem 1.25rem;
}

.lanes { min-width: 0; padding-top: var(--top); font-size: .85rem; font-weight: 600 }
.lanes span {
  display: block;
  height: var(--lane);
  overflow: hidden;
  line-height: 32px;
  text-overflow: ellipsis;
  white-space: nowrap;
}

/* A reversed row starts out scrolled to its end, where the newest entries are. */
.scroller { display: flex; flex-direction: row-reverse; overflow-x: auto }
ol { display: flex; flex: 1 0 auto; margin: 0; padding: 0; list-style: none }
li { display: flex; flex: 1; flex-direction: column; min-width: 3.4rem; margin: 0; text-align: center }
li:not(.role-fix) { padding-top: var(--top) }
time { color: var(--muted-foreground); font-size: .72rem }

.slot {
  display: grid;
  grid-template-rows: 32px auto;
  place-items: center;
  align-content: start;
  height: var(--lane);
  background: linear-gradient(var(--border) 0 0) 0 16px / 100% 1px no-repeat;
}
b { color: var(--muted-foreground); font-size: .78rem; font-weight: 400; line-height: 1.2 }
:is(.role-failure, .role-evidence) b { color: var(--role); font-weight: 700 }

/* A failure differs in shape too, for those who can't tell red from green. */
i {
  display: block;
  width: 11px;
  aspect-ratio: 1;
  border: 1.5px solid var(--role);
  border-radius: 50%;
  background: var(--card);
}
:is(.role-failure, .role-evidence) i { background: var(--role) }
.role-failure i { border-radius: 15%; rotate: 45deg; scale: .86 }

.fold i { outline: 1px solid var(--role); outline-offset: 1.5px }
li.fold { min-width: 3.8rem }

.flag { flex: 1; background: linear-gradient(var(--role) 0 0) center / 2px 100% no-repeat }
.flag b {
  display: inline-block;
  padding: .2rem .5rem;
  border-radius: 1rem;
  background: var(--role);
  color: var(--card);
  font-weight: 700;
  vertical-align: top;
}

figcaption {
  display: flex;
  flex-wrap: wrap;
  grid-column: 1 / -1;
  gap: .25rem 1.5rem;
  margin: 0;
  color: var(--muted-foreground);
  font-size: .8rem;
}
figcaption span { display: flex; align-items: center; gap: .4rem }

.strip { display: flex; flex-wrap: wrap; align-items: center; gap: 4px; margin: 0 }
.strip .fold i { width: 7px; margin: 2.5px }
.strip .role-fix i { width: 3px; height: 18px; border-radius: 2px; background: var(--role) }
