.blocked-days { margin: 0; padding-bottom: 0.4rem }
h2 { font-size: 1.25rem }
form { display: flex; flex-flow: row wrap; align-items: end; gap: 0.75rem; max-width: none; margin: 0.75rem 0 }
label { flex: 1 1 10rem; margin: 0 }
.note { flex-grow: 3 }
input { width: 100%; min-width: 0 }
form button { align-self: end }
.alert, .none { margin-bottom: 0.7rem }
.list { margin: 0 }
.words { flex: 1; min-width: 0; overflow-wrap: anywhere }
.words small { white-space: normal }
