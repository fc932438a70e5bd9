section { display: grid; gap: 1rem }

h3 {
  margin: 0;
  padding: 0.5rem 0 0.375rem;
  border-bottom: 1px solid var(--border);
  font-size: 0.75rem;
  letter-spacing: 0.06em;
  text-transform: uppercase;
  color: var(--muted-foreground);
}

.message { display: grid; gap: 0.3rem }
header { display: flex; flex-wrap: wrap; align-items: center; gap: 0.375rem }
h4 { margin: 0; font-size: 1em; font-weight: 600 }
code { font-size: 0.75rem }
header button { margin-inline-start: auto; font-size: 0.8125rem }

.line { display: grid; grid-template-columns: auto minmax(0, 1fr); align-items: center; row-gap: 0.2rem }
.line > input, .note { grid-column: 2 }
.line > input { width: 100%; scroll-margin-block: 9rem }
.note { display: grid }
.note > :global(.room) { justify-self: end }
.note:empty { display: none }
label { width: 4.25rem; gap: 0; margin: 0; line-height: 1.2 }
label b { font-size: 0.8125rem; font-weight: 600 }
label small { font-size: 0.6875rem }
