.timeline { --height: 1.75rem; position: relative; padding-bottom: 1.25rem }

.track {
  position: relative;
  height: var(--height);
  overflow: hidden;
  border-radius: 0.4rem;
  background: var(--home);
}

.timeline, .legend { print-color-adjust: exact }
.band { position: absolute; top: 0; bottom: 0 }
.band[data-band="holidays"] { top: auto }
[data-band="home"] { background: var(--home) }
[data-band="resting"] { background: var(--resting) }
[data-band="away"] { background: var(--away) }

.tick {
  position: absolute;
  bottom: 0;
  padding: 0.2rem 0 0 0.25rem;
  border-left: 1px solid var(--border);
  font-size: 0.72rem;
  line-height: 1.05rem;
  white-space: nowrap;
  color: var(--muted-foreground);
}

.dot { --size: 0.95rem; box-sizing: border-box; width: var(--size); height: var(--size); border-radius: 50% }
.timeline .dot { position: absolute; top: calc(var(--height) / 2); translate: -50% -50% }
[data-mark="together"], [data-mark="makeup"] { z-index: 1; background: var(--together); box-shadow: 0 0 0 1.5px var(--card) }
.dot[data-mark="makeup"] { --size: 0.75rem; border-radius: 2px; rotate: 45deg }
.dot[data-mark="missed"] { --size: 0.65rem; border: 1.5px solid var(--away-ink) }

.legend {
  display: flex;
  flex-wrap: wrap;
  gap: 0.25rem 1rem;
  margin: 0;
  padding: 0;
  font-size: 0.85rem;
  color: var(--muted-foreground);
}

.legend li { display: flex; align-items: center; gap: 0.4rem; margin: 0 }
.swatch { width: 1.1rem; height: 0.8rem; border-radius: 3px }
[data-band="holidays"]:is(.band, .swatch) { height: 4px; background: var(--holidays) }

@media (max-width: 36rem) {
  .timeline .dot { scale: 0.8 }

  /* A makeup is often the day after a session, which would hide it at this size. */
  .timeline .dot[data-mark="makeup"] { top: 0.2rem }
}
