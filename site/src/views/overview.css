.overview { display: grid; gap: 0.75rem; margin: 0; padding: 1.4rem 1.5rem 1.1rem }
.overview :global(.timeline) { --height: 2.5rem }
h2 { font-size: clamp(1.25rem, 2.2vw, 1.8rem); font-weight: 500; line-height: 1.25; overflow-wrap: anywhere }
em { font-style: normal; font-weight: 700; color: var(--together) }

@media (max-width: 36rem) {
  .overview { padding: 1rem }
}
