.dropped { display: grid; gap: 0.75rem; margin-top: 1.25rem }
h2 { font-size: 1.25rem }
h3 { font-size: 1.1rem }
.cards { grid-template-columns: repeat(auto-fill, minmax(min(22rem, 100%), 1fr)) }
.panel { display: flex; gap: 0.85rem; border: 1px dashed color-mix(in srgb, var(--input) 60%, transparent); background: none }
.panel > :global(.activity-icon) { filter: grayscale(1) }
.reason { margin-top: 0.35rem; overflow-wrap: anywhere }
