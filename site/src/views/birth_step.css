.consequences { display: grid; grid-template-columns: minmax(0, 1fr); gap: 1rem }

@media (min-width: 68rem) {
  .consequences { grid-template-columns: minmax(0, 1fr) 21rem }
}
