.school { grid-column: 1 / -1; display: grid; gap: 0.4rem }
.school > :global(.field) { margin-top: 0.5rem }

.day {
  display: grid;
  grid-template-columns: 3.5rem minmax(0, 1fr) minmax(0, 1fr);
  align-items: center;
  gap: 0.3rem;
  min-height: 2.25rem;
}

.day label { gap: 0.35rem; margin: 0 }
.day :global(input[type="time"]) { padding-inline: 0.4rem }
.day small { grid-column: 1 / -1 }
