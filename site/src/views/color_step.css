.limits { display: grid; grid-template-columns: repeat(3, 1fr); width: 100% }
.limits button { display: grid; gap: 0; height: auto; padding: 0.375rem 0.25rem; line-height: 1.3 }
.limits small { font-weight: 400 }

.color {
  display: grid;
  grid-template-columns: auto minmax(0, 1fr) 5.75rem auto;
  align-items: center;
  gap: 0.375rem 0.625rem;
  padding: 0.75rem 0;
  border-top: 1px solid var(--border);
}

label { gap: 0; margin: 0 }
label b { font-weight: 600 }

.lock { margin-inline-start: -0.375rem; color: var(--muted-foreground) }
.lock[aria-pressed="true"] { background: var(--foreground); color: var(--background) }

.options { grid-column: 1 / -1; display: flex; align-items: center; gap: 1rem }
.options:empty { display: none }
.options label { display: flex; align-items: center; gap: 0.4rem; font-size: 0.8125rem; font-weight: 400; cursor: pointer }
.options input { margin: 0 }

ul {
  grid-column: 1 / -1;
  display: flex;
  flex-wrap: wrap;
  gap: 0.25rem 0.75rem;
  margin: 0;
  padding: 0;
  list-style: none;
}

ul:empty { display: none }
li { display: flex; align-items: center; gap: 0.3rem; margin: 0; font-size: 0.75rem; color: var(--muted-foreground) }
li .flag { min-width: 1.125rem; height: 1.125rem; border: 0; font-size: 0.6875rem }
li.failing { font-weight: 600; color: var(--flag-text) }

.sample {
  padding: 0 0.3rem;
  border-radius: 0.3rem;
  box-shadow: inset 0 0 0 1px rgb(128 128 128 / 0.35);
  font-weight: 700;
  forced-color-adjust: none;
}
