aside { padding: 0 1rem 1rem; overflow-y: auto; border-left: 1px solid var(--border); outline: none }

h2 {
  position: sticky;
  top: 0;
  z-index: 1;
  margin: 0 -1rem 1px;
  padding: 0.875rem 1rem;
  background: var(--background);
  font-size: 1.0625rem;
}

ol { display: grid; grid-template-columns: minmax(0, 1fr); gap: 0.75rem; margin: 0; padding: 0; list-style: none }

.problem {
  display: grid;
  grid-template-columns: minmax(0, 1fr);
  gap: 0.5rem;
  margin: 0;
  padding: 0.75rem;
  border: 1px solid var(--border);
  border-radius: 0.75rem;
  background: var(--card);
  overflow-wrap: anywhere;
  scroll-margin: 3.5rem 0 1rem;
}

h3 { display: flex; align-items: start; gap: 0.5rem; margin: 0; font-size: 0.9375rem; line-height: 1.375rem }
p { margin: 0; font-size: 0.8125rem; color: var(--muted-foreground) }

.current { border-color: var(--flag); box-shadow: 0 0 0 1px var(--flag) }
.field { justify-self: start; display: flex; align-items: center; gap: 0.35rem; font-size: 0.8125rem; text-align: start }

.close-up {
  display: block;
  width: 100%;
  padding: 0;
  border: 1px solid var(--border);
  border-radius: 0.5rem;
  overflow: hidden;
}

.close-up > :global(svg) { width: 100%; height: auto }

.all-clear { display: grid; justify-items: center; gap: 0.75rem; padding: 2rem 0.5rem; text-align: center }
.all-clear > :global(svg) { width: 3rem; height: 3rem; color: var(--success) }
.all-clear p { font-size: 1em }
