nav { display: none; gap: 0.25rem; padding: 0.375rem; border-top: 1px solid var(--border); background: var(--card) }
button { flex: 1; min-height: 2.75rem; padding-inline: 0.5rem }

@media (width < 74rem) {
  nav { display: flex }
}

/* Here the screens always show, beside one of the others. */
@media (46rem <= width < 74rem) {
  nav { border-right: 1px solid var(--border) }
  .to-screens { display: none }
  .beside { background: var(--muted); color: var(--foreground) }
}
