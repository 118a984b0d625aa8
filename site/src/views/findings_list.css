.findings { margin: 0; padding: 0; list-style: none; font-size: 13px }
li { display: flex; flex-wrap: wrap; align-items: baseline; gap: 2px 10px; margin: 0; padding: 8px 16px; border-bottom: 1px solid var(--border) }
strong { margin-right: auto }
button { font-size: 12px; overflow-wrap: anywhere; white-space: normal }
p { width: 100%; margin: 0; color: var(--muted-foreground) }
