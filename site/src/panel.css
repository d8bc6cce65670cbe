aside {
  grid-area: panel;
  display: flex;
  flex-direction: column;
  gap: 1.25rem;
  padding: 1rem;
  overflow-y: auto;
  border-right: 1px solid var(--edge);
}

/* It has room for its longest sentence, so that the tools don't move when it changes. */
.hint {
  flex: none;
  min-height: 3lh;
  margin: 0;
  font: italic 1rem / 1.35 var(--font-heading);
}

fieldset {
  display: grid;
  grid-auto-flow: column;
  grid-auto-columns: minmax(0, 1fr);
  gap: 0.375rem;
  min-width: 0;
  margin: 0;
  padding: 0;
  border: 0;
}

legend {
  margin: 0 0 0.5rem;
  padding: 0;
  color: var(--muted-foreground);
  font-size: 0.6875rem;
  font-weight: 600;
  letter-spacing: 0.08em;
  text-transform: uppercase;
}

.choice {
  display: flex;
  flex-direction: column;
  align-items: center;
  justify-content: center;
  gap: 0.25rem;
  min-height: 2.5rem;
  padding: 0.5rem 0;
  border: 1px solid var(--edge);
  border-radius: var(--radius);
  font-size: 0.6875rem;
}

.choice :global(svg) { font-size: 1.125rem }

.choice:where(:hover:enabled) { background: var(--edge) }
.choice:disabled { opacity: 0.4 }

.choice[aria-pressed="true"] {
  border-color: var(--primary-text);
  background: color-mix(in oklch, var(--primary) 14%, transparent);
  color: var(--primary-text);
}

.nibs svg { width: 2.5rem; height: 1.25rem; fill: none; stroke: currentColor; stroke-linecap: round }

.swatch {
  justify-self: center;
  width: 1.75rem;
  height: 1.75rem;
  min-height: 0;
  padding: 0;
  border-radius: 50%;
  background: linear-gradient(
    135deg,
    oklch(var(--light) var(--chroma) var(--hue)) 40%,
    oklch(var(--light) var(--chroma) calc(var(--hue) + var(--drift) * 0.7))
  );
}

.swatch[aria-pressed="true"] { box-shadow: 0 0 0 2px var(--chrome), 0 0 0 4px var(--foreground) }

.depth { grid-template-columns: minmax(0, 1fr) 1.5rem; align-items: center }
.depth input { width: 100%; height: 1.75rem; min-height: 0; margin: 0 }
.depth span { color: var(--primary-text); font-weight: 600; text-align: end }

@media (max-width: 44rem) and (orientation: portrait) {
  aside {
    display: grid;
    grid-template-columns: 4fr 3fr;
    gap: 0.625rem 0.75rem;
    padding: 0.625rem 0.75rem 0.75rem;
    border-top: 1px solid var(--edge);
    border-right: 0;
  }

  .hint { grid-area: 1 / 1 / auto / -1; min-height: 2lh; font-size: 0.9375rem; text-align: center }
  .inks { grid-area: 2 / 1; align-items: center }

  /* The inks share their row with Depth, but a finger still has 2rem to hit. */
  .swatch { position: relative; width: 1.625rem; height: 1.625rem }
  .swatch::after { content: ""; position: absolute; inset: -0.1875rem }

  .choice { gap: 0.125rem; padding: 0.3rem 0; font-size: 0.625rem }
  fieldset { gap: 0.25rem }
  legend { position: absolute; opacity: 0; pointer-events: none }

  /* The words lie over the top of the slider, so that it can be tall enough for a finger. */
  .depth { grid-area: 2 / 2; position: relative; display: block; height: 2rem }
  .depth input { position: absolute; top: 0.375rem; height: 2.25rem }
  .depth :is(legend, span) { position: absolute; top: -0.1875rem; font-size: 0.6875rem; opacity: 1 }
  .depth span { right: 0; pointer-events: none }
}
