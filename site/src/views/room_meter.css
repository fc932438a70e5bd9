.room {
  display: inline-flex;
  align-items: center;
  gap: 0.375rem;
  font-size: 0.75rem;
  font-weight: 400;
  font-variant-numeric: tabular-nums;
  white-space: nowrap;
  color: var(--muted-foreground);
}

.track { width: 2.5rem; height: 4px; border-radius: 2px; overflow: hidden; background: var(--border) }
.track span { display: block; height: 100%; background: currentColor }
.over { font-weight: 600; color: var(--flag-text) }
