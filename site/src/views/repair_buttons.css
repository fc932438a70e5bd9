.repairs { display: grid; gap: 0.3rem }
.repairs:empty { display: none }

.repair {
  justify-content: start;
  align-items: start;
  gap: 0.5rem;
  width: 100%;
  height: auto;
  min-height: 0;
  padding: 0.4rem 0.55rem;
  font-size: 0.8125rem;
  line-height: 1.35;
  text-align: start;
  white-space: normal;
  overflow-wrap: anywhere;
}

.repair > :global(svg) { flex: none; margin-top: 0.1rem; color: var(--primary-text) }
.what { flex: 1; display: grid; gap: 0.1rem }
small { font-size: 0.71875rem; font-weight: 400; color: var(--muted-foreground) }

/* The old color and the new one are the two halves of a pill. */
.recoloring { display: flex; align-items: center }
i { flex: none; width: 1.125rem; height: 1.125rem; box-shadow: inset 0 0 0 1px rgb(128 128 128 / 0.35); forced-color-adjust: none }
i:first-of-type { margin-inline-start: auto; border-radius: 0.5rem 0 0 0.5rem }
i:last-of-type { border-radius: 0 0.5rem 0.5rem 0 }

.keeping { display: flex; justify-content: space-between; align-items: center; gap: 0.375rem }
.ground { flex: none; display: flex; padding: 0.2rem; border-radius: 0.4rem; box-shadow: inset 0 0 0 1px rgb(128 128 128 / 0.35); forced-color-adjust: none }
.ground b { padding: 0 0.4rem; border: 2px solid; border-radius: 1rem; font-size: 0.6875rem }

.blocked { display: flex; flex-wrap: wrap; gap: 0.25rem 1rem; padding: 0.4rem 0.55rem; border-radius: var(--radius); background: var(--muted); font-size: 0.8125rem }
.blocked p { flex-basis: 100%; margin: 0 }
.blocked button { display: flex; align-items: center; gap: 0.35rem; font-size: 1em }
