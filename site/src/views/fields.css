.has-hint { grid-column: 1 / -1 }
label { margin: 0 }
input { width: 100%; min-width: 0 }
small { display: block; margin-top: 0.3rem; color: var(--muted-foreground) }
