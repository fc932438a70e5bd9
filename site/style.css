@import "stet/look";

/* The page itself is quiet, so that the client's colors are the loudest thing on it. */
@palette { color: #4a3fc7; gray: warm; buttons: ink }

:root {
  --font-size: 14px;
  --stage: #ebe8e3;
  /* Problems are marked in this color, which has a white edge wherever it lies on a client's. */
  --flag: #c9134f;
  --flag-text: #b10f45;
  --phone-edge: transparent;
}

@media screen and (prefers-color-scheme: dark) {
  :root { --stage: #29272c; --flag-text: #ff8fb0; --phone-edge: #4a4955 }
}

/* A problem's number, which is the same on the screens, in the form and in the list. */
.flag {
  flex: none;
  display: inline-grid;
  place-items: center;
  min-width: 1.375rem;
  height: 1.375rem;
  min-height: 0;
  padding: 0 0.3rem;
  border-radius: 1rem;
  background: var(--flag);
  color: white;
  font-size: 0.75rem;
  font-weight: 700;
  line-height: 1;
}

/* Notices keep clear of the buttons that switch panes. */
@media (width < 46rem) {
  .toasts { --toasts-inset: auto 1rem 4.5rem auto }
}
