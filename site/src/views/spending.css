section.panel { gap: 0.55rem }
h2 { font-size: 0.95rem }

.crawl { display: grid; grid-template-columns: 3.2rem 1fr; align-items: center }
.bar { display: flex; height: 9px; overflow: hidden; border-radius: 5px }
.bar i { background: currentColor }
.counts { display: flex; grid-column: 2; justify-content: space-between; font-size: 0.75rem; font-variant-numeric: tabular-nums }

.fixes { color: var(--ours) }
.unchanged { color: #8497a5 }
.detours { color: var(--old-link) }
