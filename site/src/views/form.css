.form { display: grid; grid-template: auto minmax(0, 1fr) / minmax(0, 1fr); border-right: 1px solid var(--border) }
.steps { display: flex; gap: 0; width: 100%; margin: 0 }
.steps :global([role="tab"]) { flex: 1; justify-content: center; height: 3.125rem; font-weight: 600 }
.dot { width: 0.5rem; height: 0.5rem; border-radius: 50%; background: var(--flag) }
.scroller { overflow-y: auto }
.step { display: grid; grid-template-columns: minmax(0, 1fr); gap: 1.125rem; margin: 0; padding: 1.25rem }
.step :global(small) { font-size: 0.75rem }
