.paper {
  display: grid;
  grid-template-columns: minmax(0, 1fr);
  gap: 1rem;
  background: white;
  color: var(--foreground);
  overflow-wrap: break-word;
}

@media screen {
  .paper { padding: clamp(1rem, 4vw, 3.2rem); border-radius: 0.3rem; box-shadow: 0 1px 3px #0002, 0 12px 32px #0001 }
}

header { display: flex; align-items: center; justify-content: space-between; gap: 1rem; padding-bottom: 1rem; border-bottom: 2px solid }
h2 { margin: 0.2rem 0 0; font: 600 1.9rem / 1.15 var(--font-heading) }
.paper :global(h3) { margin: 0.6rem 0 -0.6rem; font: 600 1.2rem var(--font-heading); break-after: avoid }
.paper :global(small) { display: block; color: var(--muted-foreground) }
.sample { font-size: 0.75rem; font-weight: 700; letter-spacing: 0.06em; color: var(--warning) }
.stamp { padding: 0.2rem 0.8rem; border: 3px solid; border-radius: 0.4rem; rotate: -6deg; color: var(--destructive); font-size: 1.2rem; font-weight: 700 }

.signatures { display: grid; grid-template-columns: repeat(2, minmax(0, 1fr)); gap: 2rem; margin-top: 2.75rem; break-inside: avoid }
.signatures p { padding-top: 0.4rem; border-top: 1px solid }
