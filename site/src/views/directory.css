.stack { --gap: 0.75rem }
.toolbar { display: flex; flex-wrap: wrap; gap: 0.6rem 0.75rem }
.toolbar label { flex: 1 1 7.5rem; min-width: 0; margin: 0 }
.toolbar .order { flex-basis: 13rem }
.toolbar :is(input, select) { width: 100%; min-width: 0 }
.toolbar .least { flex-basis: 9rem }
.least input { height: 2.25rem; margin: 0 }
.least strong { color: var(--together) }
.count { min-height: 1.5rem; color: var(--muted-foreground) }
