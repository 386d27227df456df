.swap { width: min(42rem, 100vw - 1rem); max-width: none; margin-top: min(8vh, 4rem) }
form { max-width: none }
h2 { font-size: 1.4rem }
h3 { margin-bottom: 0.4rem; font-size: 1.05rem }
.dates { display: grid; grid-template-columns: repeat(2, minmax(0, 1fr)); gap: 0.75rem }
.dates input { width: 100%; min-width: 0 }
.before-and-after { display: grid; grid-template-columns: auto minmax(0, 1fr); gap: 0.25rem 0.75rem }
.before-and-after > span { line-height: 1.75rem; color: var(--muted-foreground) }

.effects ul {
  display: grid;
  grid-template-columns: repeat(auto-fill, minmax(15rem, 1fr));
  gap: 0.3rem 1.5rem;
  margin: 0;
  padding: 0;
}

.effects li { display: flex; align-items: center; justify-content: space-between; gap: 0.5rem; margin: 0 }
