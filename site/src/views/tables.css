.share { display: inline-flex; align-items: center; gap: 0.5rem }
.ours { color: var(--ours) }
.rival { color: var(--rival) }
.track { width: 6rem; height: 6px; border-radius: 3px; background: var(--rule) }
.track i { display: block; height: 100%; border-radius: 3px; background: currentColor }
.figure { width: 3.2rem }
