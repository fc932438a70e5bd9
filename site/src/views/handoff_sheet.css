.sheet {
  display: grid;
  grid-template-columns: minmax(0, 68rem);
  grid-auto-rows: max-content;
  justify-content: center;
  gap: 1.75rem;
  padding: 1.5rem 1rem 4rem;
  --code-max-height: 22rem;
}

.cover, i, .wording { print-color-adjust: exact }
.cover { padding: clamp(1.25rem, 4vw, 2.25rem); border: 2px solid; border-radius: 1.25rem }
.cover p, dt { margin: 0; font-size: 0.75rem; letter-spacing: 0.08em; text-transform: uppercase; color: inherit }
h2 { margin: 0.25rem 0 1.5rem; font-size: clamp(1.75rem, 5vw, 2.75rem); color: inherit; outline: none }
dl { display: flex; flex-wrap: wrap; gap: 0.75rem 2.5rem; margin: 0 }
dl div { display: block }
dd { margin: 0; font-weight: 600; color: inherit }

section { display: grid; grid-template-columns: minmax(0, 1fr); align-content: start; gap: 0.75rem }
header { display: flex; flex-wrap: wrap; justify-content: space-between; align-items: center; gap: 0.5rem }
h3 { margin: 0; font-size: 1.125rem }
.halves { display: grid; grid-template-columns: repeat(auto-fit, minmax(min(19rem, 100%), 1fr)); gap: 1.75rem 2.5rem }

.language { break-inside: avoid }
h4 { margin: 0 0 0.5rem; font-size: 0.9375rem }

/* The number of columns always divides the number of screens, so every row is full. */
.gallery { display: grid; grid-template-columns: repeat(var(--across), minmax(0, 15rem)); gap: 0.75rem }
.gallery[data-screens="2"] { --across: 2 }
.gallery[data-screens="3"] { --across: 3 }
.gallery[data-screens="4"] { --across: 4 }
.gallery[data-screens="5"] { --across: 5 }
.gallery[data-screens="6"] { --across: 3 }
.gallery > :global(svg) { border: 3px solid #1c1b22; border-radius: 1.1rem; break-inside: avoid }

.swatches { display: grid; gap: 0.5rem; margin: 0; padding: 0; list-style: none }
li { display: flex; align-items: center; gap: 0.75rem; margin: 0 }
li div { flex: 1; display: grid; line-height: 1.3 }
.title { display: flex; flex-wrap: wrap; align-items: center; gap: 0.125rem 0.375rem }
small { color: var(--muted-foreground) }
i { flex: none; width: 4rem; height: 2.75rem; border-radius: 0.625rem; box-shadow: inset 0 0 0 1px rgb(128 128 128 / 0.35); forced-color-adjust: none }
i.outlined { border: 2px solid; box-shadow: none }

@media screen {
  .sheet { overflow-y: auto }
  .print-only { display: none }
}

@media screen and (width >= 60rem) {
  .gallery[data-screens="6"] { --across: 6 }
}

@media screen and (width < 36rem) {
  .gallery { justify-content: center }
  .gallery:is([data-screens="3"], [data-screens="5"]) { --across: 1 }
  .gallery:is([data-screens="4"], [data-screens="6"]) { --across: 2 }
}

@media print {
  .sheet { display: block; padding: 0 }
  .sheet > * { margin-bottom: 1.5rem }
  .screen-only { display: none }
  .gallery { grid-template-columns: repeat(var(--across), minmax(0, 10.5rem)) }
  .halves { break-inside: avoid }
}
