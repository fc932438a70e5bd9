/* The typeface and its settings have to match the widths in rules/font_widths.tsv. */
.drawing {
  display: block;
  width: 100%;
  font-family: Arial, "Liberation Sans", Arimo, Helvetica, sans-serif;
  font-weight: 400;
  font-kerning: none;
  font-variant-ligatures: none;
  font-variant-numeric: normal;
  letter-spacing: 0;
  text-rendering: geometricPrecision;
  user-select: none;
  forced-color-adjust: none;
  print-color-adjust: exact;
}

rect, text, .filled { fill: currentColor }
.bold { font-weight: 700 }

.ring { fill: none; stroke: #4a3fc7; stroke-width: 1.5; pointer-events: none }
.ring.problem-ring { stroke: var(--flag) }
.ring.halo { stroke: white; stroke-width: 3.5 }
