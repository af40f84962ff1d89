.statement { width: min(54rem, 100vw - 1.5rem); max-width: none; height: 88dvh }
header { display: flex; align-items: center; justify-content: space-between; gap: 1rem; margin-bottom: 1rem }
