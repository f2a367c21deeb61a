.guide { width: min(40rem, 100% - 1.5rem); max-width: none }
header { display: flex; align-items: center; justify-content: space-between }
h2 { font-size: 1.25rem }
p, ul { margin: 0.5rem 0 0 }
h3 { margin-top: 1rem; color: var(--ours) }
