.shelf {
  display: flex;
  flex-direction: column;
  gap: 0.75rem;
  width: min(44rem, 100vw - 1rem);
  max-width: none;
  max-height: calc(100dvh - 2rem);
  padding: 1rem;
}

header { display: flex; align-items: center; gap: 0.5rem; margin: 0 }
h2 { margin: 0 auto 0 0 }
p { margin: 0; overflow-wrap: anywhere }

.boards { min-height: 0; margin: 0; overflow-y: auto; outline: none }

ul { margin: 0; padding: 0; list-style: none }

.shelved, .unshelved {
  display: grid;
  grid-template-columns: minmax(0, 1fr) auto;
  align-items: center;
  gap: 0.25rem 0.75rem;
  margin: 0;
  padding: 0.5rem 0.25rem;
  border-top: 1px solid var(--edge);
}

.opener {
  display: flex;
  align-items: center;
  justify-content: start;
  gap: 0.875rem;
  padding: 0.25rem;
  border-radius: var(--radius);
  text-align: start;
  white-space: normal;
}

.opener > span { min-width: 0 }
.opener[aria-current="true"] { background: color-mix(in oklch, var(--primary) 14%, transparent) }
.title { display: block; font: 1.125rem / 1.25 var(--font-heading); overflow-wrap: anywhere }
.badge { margin-left: 0.5rem }

.deeds { display: flex; justify-content: space-around }

.deed {
  display: flex;
  flex-direction: column;
  align-items: center;
  gap: 0.25rem;
  width: auto;
  min-width: 3.75rem;
  padding: 0.5rem 0.375rem;
  border-radius: var(--radius);
  font-size: 0.6875rem;
  white-space: nowrap;
}

.deed :global(svg) { font-size: 1rem }

:is(.opener, .deed):hover { background: var(--edge) }

@media (max-width: 36rem) {
  .shelved, .unshelved { grid-template-columns: minmax(0, 1fr) }
}
