header {
  display: flex;
  justify-content: space-between;
  align-items: center;
  gap: 1rem;
  padding: 0.5rem 1rem;
  border-bottom: 1px solid var(--border);
  background: var(--card);
}

h1 { display: flex; align-items: center; gap: 0.5rem; margin: 0; font-size: 1.0625rem; white-space: nowrap }
h1 > :global(svg) { color: var(--primary-text) }
.tools { display: flex; align-items: center; gap: 0.25rem }

@media print {
  header { display: none }
}

@media (width < 32rem) {
  header { gap: 0.25rem; padding-inline: 0.75rem }
  h1 { gap: 0.375rem; font-size: 0.75rem; line-height: 1.15; white-space: normal }
  h1 > :global(svg) { display: none }
  .tools { flex: none; gap: 0 }
}
