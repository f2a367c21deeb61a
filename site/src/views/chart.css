.chart { flex: 1 1 16rem; min-height: 11rem; padding: 1.2rem 0 1.3rem 2.2rem; font-size: 0.72rem }
.plot { position: relative; height: 100%; min-height: 8.5rem; container-type: inline-size }
.plot > * { position: absolute }

.ours { color: var(--ours) }
.rival { color: var(--rival) }

svg { inset: 0; width: 100%; height: 100%; overflow: visible }
polygon { fill: rgb(79 224 200 / 0.12) }
polyline { fill: none; stroke: currentColor; stroke-width: 1.5; stroke-linejoin: round; vector-effect: non-scaling-stroke }
polyline.ours { stroke-width: 2.25 }

.level { inset-inline: 0; border-top: 1px solid var(--rule); color: var(--muted-foreground) }
.level span { position: absolute; right: calc(100% + 0.4rem); translate: 0 -50% }
.day { top: calc(100% + 0.3rem); translate: -50%; color: var(--muted-foreground); white-space: nowrap }
