section.panel { grid-area: recrawls; display: grid; grid-template-columns: 15.4rem 1fr 1fr; gap: 1rem 2.75rem }

@media (max-width: 1000px) {
  section.panel { grid-template-columns: minmax(0, 1fr) }
}

.part { display: grid; align-content: start; gap: 0.45rem; min-width: 0 }

ul { margin: 0; padding: 0; list-style: none; font-variant-numeric: tabular-nums }
li { display: flex; align-items: center; gap: 0.75rem; margin: 0; padding: 0.45rem 0; border-top: 1px solid var(--rule) }
li div { display: grid; flex: 1; gap: 0.2rem }
progress { width: 100%; height: 5px }
