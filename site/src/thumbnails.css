canvas { flex: none; border-radius: 6px; background: var(--edge) }
