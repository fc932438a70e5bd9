header {
  display: flex;
  justify-content: space-between;
  align-items: center;
  gap: 1rem;
  padding: 0.5rem 1rem;
  border-bottom: 1px solid var(--border);
  background: var(--card);
}

h1 { display: flex; align-items: center; gap: 0.5rem; margin: 0; font-size: 1.0625rem; white-space: nowrap }
h1 > :global(svg) { color: var(--primary-text) }
.tools { display: flex; align-items: center; gap: 0.25rem }

@media print {
  header { display: none }
}
