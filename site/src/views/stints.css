.stints { margin: 0; padding-bottom: 0.4rem }
h2 { font-size: 1.25rem }
h3 { margin-top: 0.75rem; font-size: 1.1rem }
.list { margin: 0.4rem 0 0 }
.list li { flex-wrap: wrap }
.dates { flex: 1 1 11rem }
