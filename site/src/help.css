.help { width: min(42rem, 100vw - 2rem); max-width: none }
h2 { outline: none }
p, ul { margin: 0.75rem 0 }
footer { display: flex; justify-content: end; margin-top: 1rem }

@media (min-width: 44rem) {
  .help :global(.shortcuts) {
    display: block;
    columns: 2;
    column-gap: 2.5rem;
    padding-top: 0.75rem;
    border-top: 1px solid var(--edge);
  }
}
