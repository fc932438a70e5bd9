.wall {
  display: grid;
  grid-template-rows: auto minmax(0, 1fr);
  background: var(--stage);
}

.controls, .counts {
  display: flex;
  flex-wrap: wrap;
  align-items: center;
  gap: 0.5rem 0.75rem;
}

.controls {
  justify-content: space-between;
  padding: 0.625rem 1rem;
  border-bottom: 1px solid var(--border);
  background: var(--background);
}

.counts input { width: 5rem }
.form-taken { min-width: 7.25rem; font-size: 0.8125rem; color: var(--muted-foreground) }
.form-taken b { color: var(--foreground) }

.phones {
  display: grid;
  grid-template-columns: repeat(auto-fit, minmax(11.5rem, 1fr));
  align-content: start;
  gap: 1.25rem;
  padding: 1.25rem;
  overflow-y: auto;
}

figure { width: 100%; max-width: 18rem; margin: 0 auto; scroll-margin: 1.25rem }

.phone {
  position: relative;
  border: 5px solid #1c1b22;
  border-radius: 1.5rem;
  background: #1c1b22;
  box-shadow: 0 0 0 1px light-dark(transparent, #4a4955), 0 14px 24px -12px rgb(20 15 30 / 0.55);
}

.phone > :global(svg) { border-radius: 1.2rem }

figcaption {
  display: flex;
  justify-content: center;
  align-items: center;
  gap: 0.5rem;
  min-height: 1.5rem;
  margin-top: 0.5rem;
  font-size: 0.8125rem;
  font-weight: 600;
  color: var(--foreground);
}
