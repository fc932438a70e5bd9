.page { display: grid; grid-template-rows: auto minmax(0, 1fr); height: 100dvh }
main { display: grid; grid-template: minmax(0, 1fr) / 23rem minmax(0, 1fr) 20rem }
.form { overflow-y: auto; border-right: 1px solid var(--border) }
.step { display: grid; gap: 1.125rem; padding: 1.25rem }
