.match { display: grid; gap: 0.85rem }
.match > header { display: flex; align-items: center; gap: 0.85rem }
.match > footer { display: flex; flex-wrap: wrap; align-items: center; gap: 0.4rem }

.rank {
  min-width: 1.2em;
  font: 600 1.1rem var(--font-heading);
  text-align: center;
  color: var(--muted-foreground);
}

hgroup { flex: 1; min-width: 0 }
h3 { font-size: 1.25rem; line-height: 1.2 }
hgroup p { margin: 0.1rem 0 0; color: var(--muted-foreground) }
.best-start { margin-right: 0.4rem }
.clash { height: auto; white-space: normal }
.more { display: flex; align-items: center; margin-left: auto; color: var(--primary-text) }

.figures { display: flex; gap: 1.25rem; margin: 0; text-align: right }
.figures div { display: flex; flex-direction: column-reverse; min-width: 4.75rem }
dt { font-size: 0.8rem; font-weight: 400; color: var(--muted-foreground) }
dd { margin: 0; font-size: 1.5rem; font-weight: 700; line-height: 1.15; white-space: nowrap }
dd small { font-size: 0.9rem; font-weight: 400; color: var(--muted-foreground) }
.shared { color: var(--together) }

@media (max-width: 36rem) {
  .match > header { flex-wrap: wrap }
  .match hgroup { flex-basis: 60% }
  .figures { flex-basis: 100%; text-align: left }
  .figures div { flex-direction: row-reverse; align-items: baseline; gap: 0.35rem }
  .best-start { flex-basis: 100% }
}
