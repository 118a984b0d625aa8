.guide { width: min(560px, 100vw); max-width: none }
header { display: flex; align-items: center; justify-content: space-between }
section { display: grid; grid-template-columns: minmax(0, 1fr); gap: 6px }
h2, h3, p { margin: 0 }
p { color: var(--muted-foreground) }
section :global(.code-lines) { border: 1px solid var(--border); border-radius: 8px }
