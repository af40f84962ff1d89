.desk { display: grid; grid-template-columns: minmax(0, 1fr); align-items: start; gap: 1rem 1.5rem }
.link { justify-self: start }

@media screen and (min-width: 64rem) {
  .desk { grid-template-columns: 19rem minmax(0, 1fr) }
}

.papers { align-items: stretch }
.papers :global([role="tab"]) { justify-content: start; height: auto; padding-block: 0.5rem; white-space: normal }
.paper-name { display: grid; text-align: start; overflow-wrap: anywhere }
.paper-name small { font-weight: 400; color: var(--muted-foreground) }
