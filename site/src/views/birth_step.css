.consequences { display: grid; grid-template-columns: minmax(0, 1fr); gap: 1rem }

@media (min-width: 68rem) {
  .consequences { grid-template-columns: minmax(0, 1fr) 21rem }
}

/* A long legend always has its own line, so that the slider doesn't jump as the heading changes. */
header:has(:global(.legend li:nth-child(5))) h2 { flex-basis: 100% }
