.agenda { display: grid; grid-template-columns: minmax(0, 1fr); gap: 0.5rem; margin: 0 }
h2 { font-size: 1.25rem }
