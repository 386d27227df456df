.starts { display: grid; grid-template-columns: repeat(auto-fill, minmax(min(3.5rem, 15%), 1fr)); gap: 0.25rem }

.start {
  display: grid;
  justify-items: center;
  align-content: end;
  gap: 0.1rem;
  padding: 0.35rem 0.1rem 0.2rem;
  border-radius: 0.5rem;
  text-align: center;
}

.start:hover { background: var(--secondary) }
.start[aria-pressed="true"] { background: var(--selected); box-shadow: inset 0 0 0 1.5px var(--together) }
.column { display: flex; flex-direction: column; align-items: center }
.bar { width: 1.6rem; border-radius: 0.3rem 0.3rem 0 0; background: color-mix(in srgb, var(--together) 40%, var(--card)) }
.best .bar { background: var(--together) }
.cross { color: var(--away-ink) }
.date { font-size: 0.8rem; white-space: nowrap }
small { height: 1rem; font-size: 0.72rem; font-weight: 700; line-height: 1rem; color: var(--together) }
p { font-size: 0.85rem }
.starts.with-plan { grid-template-columns: repeat(auto-fill, minmax(min(3.5rem, 18%), 1fr)) }

.in-plan {
  display: grid;
  align-content: start;
  justify-self: stretch;
  height: 3.1rem;
  padding-top: 0.15rem;
  border-radius: 0.35rem;
  font-size: 0.68rem;
  line-height: 0.9rem;
  white-space: normal;
  color: var(--muted-foreground);
}

.in-plan.suits { font-weight: 700; background: var(--together); color: var(--card) }
