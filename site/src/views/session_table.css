.shared { font-weight: 600; color: var(--together) }
