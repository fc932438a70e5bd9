.problem-note { display: grid; gap: 0.375rem; margin: 0.125rem 0 0.375rem }
p { display: flex; align-items: center; gap: 0.4rem; margin: 0; font-size: 0.8125rem }
b { flex: 1; font-weight: 600; color: var(--flag-text); overflow-wrap: anywhere }
button { font-size: 1em }
