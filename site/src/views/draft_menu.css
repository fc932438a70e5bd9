.choices { display: grid; grid-template-columns: minmax(0, 1fr); gap: 0.125rem }
.choices :global(button) { justify-content: start; color: var(--foreground) }
small { margin-top: 0.375rem; padding: 0.5rem 0.75rem 0.125rem; border-top: 1px solid var(--border); color: var(--muted-foreground) }
i { flex: none; width: 1.125em; height: 1.125em; border-radius: 50% }
span { overflow: hidden; text-overflow: ellipsis; white-space: nowrap }
