@import "stet/look";

@palette { color: #f2b84b; gray: cool }

:root {
  --font-heading: "Iowan Old Style", "Palatino Linotype", Palatino, Georgia, serif;
  --radius: 10px;
}

.app {
  --chrome: light-dark(#f7f8fb, #0d121b);
  --edge: light-dark(#d5dae3, #262f3f);
  display: grid;
  grid-template: "bar bar" auto "panel main" minmax(0, 1fr) / 16.5rem minmax(0, 1fr);
  height: 100dvh;
  background: var(--chrome);
}

.app :is(dialog, [role="menu"], .toast) { background: light-dark(#fff, #161d2a) }

.toasts { --toasts-inset: 5.5rem 0.75rem auto auto }

.app > header {
  grid-area: bar;
  display: flex;
  align-items: center;
  gap: 0.25rem;
  min-height: 3.25rem;
  padding: 0 0.75rem 0 1.125rem;
  border-bottom: 1px solid var(--edge);
}

h1 {
  display: flex;
  align-items: center;
  gap: 0.6rem;
  margin: 0;
  font-size: 1.25rem;
  font-weight: 500;
  white-space: nowrap;
}

h1 svg { color: var(--primary-text) }

#name {
  display: flex;
  flex: 0 1 auto;
  align-items: center;
  gap: 0.5rem;
  width: auto;
  min-width: 0;
  margin-left: 0.75rem;
  padding: 0.375rem 0.625rem;
  border-radius: var(--radius);
}

#name:hover { background: var(--edge) }
#name bdi { overflow: hidden; text-overflow: ellipsis; white-space: nowrap }
#name svg { flex: none; color: var(--muted-foreground); font-size: 0.8125rem }

.commands { display: flex; flex: none; gap: 0.25rem; margin-left: auto }

main { grid-area: main; position: relative; overflow: hidden }

#stage, #stage canvas { position: absolute; inset: 0; width: 100%; height: 100% }

#stage { touch-action: none; user-select: none; -webkit-user-select: none }

#sight {
  position: absolute;
  inset: 0;
  width: 14px;
  height: 14px;
  margin: auto;
  border: 2px solid var(--foreground);
  border-radius: 50%;
  box-shadow: 0 0 0 2px var(--chrome);
  pointer-events: none;
}

#sight.down { background: var(--primary) }

#tally {
  position: absolute;
  inset: 0.5rem 0.5rem auto auto;
  margin: 0;
  padding: 0.2rem 0.65rem;
  border-radius: 1rem;
  background: color-mix(in oklch, var(--chrome) 75%, transparent);
  color: var(--muted-foreground);
  font-size: 0.8125rem;
  font-variant-numeric: tabular-nums;
  pointer-events: none;
}

@media (max-width: 68rem) {
  .commands > button span { display: none }
}

@media (max-width: 48rem) and (orientation: landscape) {
  h1 span { position: absolute; opacity: 0; pointer-events: none }
}

@media (max-width: 44rem) and (orientation: portrait) {
  .app { grid-template: "bar" auto "main" minmax(0, 1fr) "panel" auto / minmax(0, 1fr) }

  .app > header {
    display: grid;
    grid-template: 1.875rem 2.5rem / auto minmax(0, 1fr);
    gap: 0;
    padding: 0 0.5rem;
  }

  h1 { gap: 0.4rem; margin-left: 0.25rem; font-size: 0.9375rem }
  #name { justify-self: end; max-width: calc(100% - 0.75rem); min-height: 0; padding: 0.25rem }
  .commands { grid-area: 2 / 1 / auto / -1; justify-content: space-between; gap: 0; margin: 0 }
  .commands > button { flex: 0 1 2.375rem; min-width: 0; min-height: 2.25rem; padding: 0 }
  #my-designs { flex: none; padding: 0 0.375rem }
  .toasts { --toasts-inset: 6.75rem 0.75rem auto auto }
}
