@import "stet/look";

@palette { color: #f2b84b; gray: cool }

:root {
  --font-heading: "Iowan Old Style", "Palatino Linotype", Palatino, Georgia, serif;
  --radius: 10px;
}

.app {
  --chrome: light-dark(#f7f8fb, #0d121b);
  --edge: light-dark(#d5dae3, #262f3f);
  display: grid;
  grid-template: "bar bar" auto "panel main" minmax(0, 1fr) / 16.5rem minmax(0, 1fr);
  height: 100dvh;
  background: var(--chrome);
}

.app :is(dialog, [role="menu"], .toast) { background: light-dark(#fff, #161d2a) }

.toasts { --toasts-inset: 5.5rem 0.75rem auto auto }

.app > header {
  grid-area: bar;
  display: flex;
  align-items: center;
  gap: 0.25rem;
  min-height: 3.25rem;
  padding: 0 0.75rem 0 1.125rem;
  border-bottom: 1px solid var(--edge);
}

h1 {
  display: flex;
  align-items: center;
  gap: 0.6rem;
  margin: 0;
  font-size: 1.25rem;
  font-weight: 500;
  white-space: nowrap;
}

h1 svg { color: var(--primary-text) }

#name {
  flex: 1;
  min-width: 0;
  margin: 0 0.5rem;
  overflow: hidden;
  text-overflow: ellipsis;
  white-space: nowrap;
}

main { grid-area: main; position: relative; overflow: hidden }

#stage, #stage canvas { position: absolute; inset: 0; width: 100%; height: 100% }

#stage { touch-action: none; user-select: none; -webkit-user-select: none }

#sight {
  position: absolute;
  inset: 0;
  width: 14px;
  height: 14px;
  margin: auto;
  border: 2px solid var(--foreground);
  border-radius: 50%;
  box-shadow: 0 0 0 2px var(--chrome);
  pointer-events: none;
}

#sight.down { background: var(--primary) }

#tally {
  position: absolute;
  inset: 0.5rem 0.5rem auto auto;
  margin: 0;
  padding: 0.2rem 0.65rem;
  border-radius: 1rem;
  background: color-mix(in oklch, var(--chrome) 75%, transparent);
  color: var(--muted-foreground);
  font-size: 0.8125rem;
  font-variant-numeric: tabular-nums;
  pointer-events: none;
}

@media (max-width: 56rem) {
  .app > header button span { display: none }
}

@media (max-width: 44rem) and (orientation: portrait) {
  .app { grid-template: "bar" auto "main" minmax(0, 1fr) "panel" auto / minmax(0, 1fr) }
  .app > header { gap: 0; padding: 0 0.5rem 0 0.75rem }
  .app > header button { flex: none; width: 2.375rem; min-width: 0; padding: 0 }
  h1 { gap: 0.4rem; font-size: 0.9375rem; line-height: 1; white-space: normal }
}
