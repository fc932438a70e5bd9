@import "stet/look";

/* The page itself is quiet, so that the client's colors are the loudest thing on it. */
@palette { color: #4a3fc7; gray: warm; buttons: ink }

:root {
  --font-size: 14px;
  --stage: light-dark(#ebe8e3, #121113);
  /* Problems are marked in this color, which has a white edge wherever it lies on a client's. */
  --flag: #c9134f;
  --flag-text: light-dark(#b10f45, #ff8fb0);
}
