.details { width: min(54rem, 100vw - 1rem); max-width: none; max-height: calc(100dvh - 2rem); margin-top: 1rem }
.details > header { display: flex; flex-wrap: nowrap; align-items: start; gap: 0.85rem }
hgroup { flex: 1; min-width: 0 }
hgroup p { margin-top: 0.15rem; color: var(--muted-foreground) }
h2 { font-size: 1.5rem; line-height: 1.2 }
h3 { font-size: 1.15rem }
section { display: grid; grid-template-columns: minmax(0, 1fr); gap: 0.6rem; margin-top: 1rem }
.course-heading { display: flex; flex-wrap: wrap; align-items: center; gap: 0.5rem 1rem }
.course-heading hgroup { flex-basis: 14rem }

.terms {
  display: grid;
  grid-template-columns: repeat(auto-fill, minmax(min(13rem, 45%), 1fr));
  gap: 0.6rem 1rem;
  margin: 1rem 0 0;
  padding: 0.85rem 1rem;
  border-radius: 0.75rem;
  background: var(--paper);
}

dt { font-size: 0.8rem; font-weight: 400; color: var(--muted-foreground) }
dd { margin: 0 }
.plan[aria-disabled="true"] { opacity: 1; background: var(--selected); color: var(--primary-text) }
