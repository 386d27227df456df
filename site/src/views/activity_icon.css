.activity-icon {
  display: grid;
  place-items: center;
  flex: none;
  width: 2.1em;
  height: 2.1em;
  border-radius: 0.6em;
  font-size: 1.35rem;
  background: var(--selected);
  color: var(--primary-text);
}

.activity-icon[data-kind="club"] {
  background: var(--tint-1);
  color: var(--ink-1);
}

.activity-icon[data-kind="event"] {
  background: var(--tint-2);
  color: var(--ink-2);
}

.activity-icon :global(svg) { width: 1.1em; height: 1.1em }
