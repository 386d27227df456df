.months { display: grid; grid-template-columns: repeat(auto-fit, minmax(min(17rem, 100%), 1fr)); gap: 0.75rem }
.month { margin: 0; padding: 0.9rem }
h3 { margin-bottom: 0.4rem; font-size: 1.1rem }
.grid { display: grid; grid-template-columns: repeat(7, minmax(0, 1fr)); gap: 3px; print-color-adjust: exact }
.weekday { font-size: 0.75rem; text-align: center; color: var(--muted-foreground) }

.day {
  position: relative;
  display: flex;
  flex-direction: column;
  align-items: center;
  height: 2.75rem;
  padding-top: 0.15rem;
  border-radius: 0.35rem;
  font-size: 0.8rem;
  line-height: 1.3;
  background: var(--away);
  color: var(--away-ink);
}

.marks { display: flex; max-width: 100% }
.marks > :global(svg) { flex: 0 1 auto; width: 1rem; min-width: 0; height: 1rem }
[data-day="home"] { background: var(--home); color: var(--foreground); font-weight: 600 }
[data-day="recovering"] { background: var(--resting); color: var(--foreground) }
[data-day="changed"] { background: linear-gradient(135deg, var(--home) 50%, var(--away) 50%); color: var(--foreground) }
.day.busy { background: var(--together); color: var(--card) }
.day.blocked::before {
  content: "";
  position: absolute;
  inset: 0;
  border-radius: inherit;
  background: repeating-linear-gradient(135deg, currentColor 0 1px, transparent 1px 6px);
  opacity: 0.3;
}

.holiday { box-shadow: inset 0 -3px var(--holidays) }
.past { opacity: 0.45 }
[aria-current="date"] { outline: 2px solid var(--foreground); outline-offset: -1px }
