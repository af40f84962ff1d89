.desk { display: grid; grid-template-columns: minmax(0, 1fr); align-items: start; gap: 1rem 1.5rem }
.link { justify-self: start }

@media screen and (min-width: 64rem) {
  .desk { grid-template-columns: 19rem minmax(0, 1fr) }
}
