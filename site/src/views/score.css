section.panel { grid-area: score; flex-direction: row; flex-wrap: wrap; gap: 0.75rem 1.25rem }

.figures { display: grid; flex: 0 0 11.5rem; align-content: space-between; gap: 0.4rem }
h2 { font-size: 0.95rem; line-height: 1.25 }
dl { display: grid; gap: 0.35rem }
dt { font-size: 0.8rem }
dd { font-weight: 700; font-variant-numeric: tabular-nums; line-height: 1.05; letter-spacing: -0.02em }

.ours { color: var(--ours) }
.ours dd { font-size: 2.9rem }
.rival { color: var(--rival) }
.rival dd { font-size: 1.5rem }

@media (max-width: 820px) {
  .figures { flex-basis: 100% }
  dl { grid-template-columns: 1fr 1fr }
  .rival dd { font-size: 2.9rem }
}
