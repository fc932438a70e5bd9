figure { width: 100%; max-width: 18rem; margin: 0 auto; scroll-margin: 1.25rem }

.phone {
  position: relative;
  border: 5px solid #1c1b22;
  border-radius: 1.5rem;
  background: #1c1b22;
  box-shadow: 0 0 0 1px var(--phone-edge), 0 14px 24px -12px rgb(20 15 30 / 0.55);
}

.phone > :global(svg) { border-radius: 1.2rem; cursor: pointer }

figcaption {
  display: flex;
  justify-content: center;
  align-items: center;
  gap: 0.5rem;
  min-height: 1.5rem;
  margin-top: 0.5rem;
  font-size: 0.8125rem;
  color: var(--foreground);
}

figcaption small { font-size: 0.75rem; color: var(--flag-text) }

.pin {
  position: absolute;
  min-width: 1.25rem;
  height: 1.25rem;
  padding: 0 0.2rem;
  translate: -50% -50%;
  border: 0;
  box-shadow: 0 0 0 1.5px white, 0 2px 5px rgb(0 0 0 / 0.45);
  font-size: 0.6875rem;
}

.pin:hover { scale: 1.15 }
