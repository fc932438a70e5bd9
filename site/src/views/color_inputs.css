input[type="color"] {
  width: 2.5rem;
  height: 2.5rem;
  padding: 0;
  border: 1px solid var(--input);
  border-radius: 0.625rem;
  overflow: hidden;
  cursor: pointer;
}

input[type="color"]::-webkit-color-swatch-wrapper { padding: 0 }
input[type="color"]::-webkit-color-swatch { border: 0; border-radius: 0 }
input[type="color"]::-moz-color-swatch { border: 0 }

.code { width: 100%; font-family: ui-monospace, monospace; scroll-margin-block: 5rem }
