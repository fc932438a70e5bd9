aside { padding: 1rem; overflow-y: auto; border-left: 1px solid var(--border); outline: none }
h2 { margin: 0 0 0.75rem; font-size: 1.0625rem }
ol { display: grid; grid-template-columns: minmax(0, 1fr); gap: 0.75rem; margin: 0; padding: 0; list-style: none }

.problem {
  display: grid;
  grid-template-columns: minmax(0, 1fr);
  gap: 0.5rem;
  margin: 0;
  padding: 0.75rem;
  border: 1px solid var(--border);
  border-radius: 0.75rem;
  background: var(--card);
  overflow-wrap: anywhere;
}

h3 { display: flex; align-items: start; gap: 0.5rem; margin: 0; font-size: 0.9375rem; line-height: 1.375rem }
p { margin: 0; font-size: 0.8125rem; color: var(--muted-foreground) }

.close-up { display: block; width: 100%; border: 1px solid var(--border); border-radius: 0.5rem; overflow: hidden }

.all-clear { display: grid; justify-items: center; gap: 0.75rem; padding: 2rem 0.5rem; text-align: center }
.all-clear > :global(svg) { width: 3rem; height: 3rem; color: var(--success) }
.all-clear p { font-size: 1em }
