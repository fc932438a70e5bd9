@media screen {
  .page { display: grid; grid-template: auto minmax(0, 1fr) / minmax(0, 1fr); height: 100dvh }
}

main { display: grid; grid-template: minmax(0, 1fr) / 23rem minmax(0, 1fr) 20rem }
