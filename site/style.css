@import "stet/look";

@palette { color: #0f766e; gray: warm }

/* Time away is the red of the mine, and time together is the green of the sea at home. */
:root {
  --font-heading: "Iowan Old Style", "Palatino Linotype", Charter, Georgia, serif;
  --radius: 0.6rem;
  --paper: #f8f3ea;
  --together: #0c7066;
  --home: #c6e9e0;
  --resting: #f7e2a6;
  --away: #f3d3bf;
  --away-ink: #a3431a;
  --holidays: #6f7fc4;
}

@media screen and (prefers-color-scheme: dark) {
  :root {
    --paper: #171412;
    --together: #5fd0bf;
    --home: #1c4a43;
    --resting: #574718;
    --away: #4a2a1b;
    --away-ink: #f0a27a;
    --holidays: #94a3ea;
  }
}

h1, h2, h3, p { margin: 0 }
h1, h2, h3 { font-family: var(--font-heading) }
body { background: var(--paper) }

.panel {
  --background: var(--card);
  padding: 1.1rem 1.25rem;
  border: 1px solid var(--border);
  border-radius: 1rem;
  background: var(--card);
}

.cards { display: grid; gap: 0.75rem; margin: 0; padding: 0; list-style: none }
.cards > li { min-width: 0; margin: 0 }

/* A click anywhere on such a card opens it, and its title is a button for the keyboard. */
.panel.opens { cursor: pointer }
.panel.opens:hover { border-color: var(--together) }
.panel.opens h3 button { font: inherit; color: inherit; text-align: start }

/* A warning about something saved that no longer fits, with a button to be rid of it. */
.stray { display: flex; align-items: center; gap: 0.75rem; margin-bottom: 0.75rem }
.stray p { flex: 1 }

:root:has(:modal) { overflow: hidden }
