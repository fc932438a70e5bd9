.wall {
  display: grid;
  grid-template-rows: auto minmax(0, 1fr);
  background: var(--stage);
}

.controls, .counts {
  display: flex;
  flex-wrap: wrap;
  align-items: center;
  gap: 0.5rem;
}

.controls {
  justify-content: space-between;
  padding: 0.625rem 1rem;
  border-bottom: 1px solid var(--border);
  background: var(--background);
}

.counts input { width: 4rem }
.form-taken { min-width: 6.5rem; font-size: 0.8125rem; color: var(--muted-foreground) }
.form-taken b { color: var(--foreground) }

.phones {
  display: grid;
  grid-template-columns: repeat(auto-fit, minmax(10.5rem, 1fr));
  align-content: start;
  gap: 1rem;
  padding: 1.25rem 1rem;
  overflow-y: auto;
}
