.poster {
  display: grid;
  grid-template-columns: minmax(0, 1fr) 17rem;
  gap: 1.5rem;
  width: min(52rem, 100vw - 2rem);
  max-width: none;
}

figure {
  height: min(30rem, 70dvh);
  margin: 0;
  padding: 1rem;
  border-radius: var(--radius);
  background: var(--edge);
}

.easel { display: flex; align-items: center; justify-content: center; height: 100% }

canvas { flex: none; max-width: none; box-shadow: 0 4px 18px #0006 }

form { display: flex; flex-direction: column; gap: 0.875rem; margin: 0 }
h2, p { margin: 0 }
footer { margin-top: auto }

@media (max-width: 44rem) {
  .poster { grid-template-columns: minmax(0, 1fr); gap: 1rem }
  figure { height: 30dvh }
}
