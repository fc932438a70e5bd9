.page { display: grid; grid-template-rows: auto minmax(0, 1fr); height: 100dvh }
main { display: grid; grid-template: minmax(0, 1fr) / 24rem minmax(0, 1fr) }

.form {
  display: grid;
  align-content: start;
  gap: 1.25rem;
  padding: 1.25rem;
  overflow-y: auto;
  border-right: 1px solid var(--border);
}
