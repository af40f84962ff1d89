.desk { display: grid; grid-template-columns: minmax(0, 1fr); align-items: start; gap: 1rem 1.5rem }
.link { justify-self: start }

@media screen and (min-width: 64rem) {
  .desk { grid-template-columns: 19rem minmax(0, 1fr) }
}

.papers { align-items: stretch; gap: 0.2rem; border: 0; box-shadow: none }
.papers :global([role="tab"]) {
  justify-content: start;
  gap: 0.7rem;
  height: auto;
  padding: 0.5rem 0.8rem;
  border: 0;
  border-radius: var(--radius);
  box-shadow: none;
  white-space: normal;
}

.papers :global([aria-selected="true"]) { background: var(--secondary) }
.paper-name { display: grid; text-align: start; overflow-wrap: anywhere }
.paper-name small { font-weight: 400; color: var(--muted-foreground) }
