fieldset { display: grid; gap: 0.375rem; padding: 0; border: 0 }
legend { margin-bottom: 0.5rem; padding: 0; font-weight: 600 }
.languages { grid-template-columns: 1fr 1fr }

.choice {
  display: flex;
  justify-content: space-between;
  align-items: center;
  gap: 0.75rem;
  margin: 0;
  padding: 0.5rem 0.75rem;
  border: 1px solid var(--border);
  border-radius: var(--radius);
  cursor: pointer;
  opacity: 1;
}

.choice:has(:checked) { background: var(--card) }
.choice:has(:disabled) { cursor: default }
.choice span { display: grid }
.choice b { font-weight: 600; color: var(--foreground) }
.choice input { flex: none; margin: 0 }
.choice .waiting { font-style: italic }
.heading { display: flex; justify-content: space-between; font-weight: 600 }
.example { margin: 0; padding: 0.5rem 0.75rem; border-radius: var(--radius); background: var(--muted); font-size: 0.8125rem }
.example button { font-size: 1em }
