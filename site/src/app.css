@media screen {
  .page { display: grid; grid-template: auto minmax(0, 1fr) / minmax(0, 1fr); height: 100dvh }
}

main { display: grid; grid-template: minmax(0, 1fr) / 23rem minmax(0, 1fr) 20rem }

@media (width < 74rem) {
  main { grid-template: "side wall" minmax(0, 1fr) "switch wall" auto / 23rem minmax(0, 1fr) }
  main > :global(:is(.form, .problems)) { grid-area: side }
  main > :global(.wall) { grid-area: wall }
  main > :global(nav) { grid-area: switch }
  .side-form > :global(.problems), .side-problems > :global(.form) { display: none }
}

@media (width < 46rem) {
  main { grid-template: "side" minmax(0, 1fr) "switch" auto / minmax(0, 1fr) }
  main > :global(.wall) { grid-area: side }
  .pane-screens > :global(:is(.form, .problems)), main:not(.pane-screens) > :global(.wall) { display: none }
}
