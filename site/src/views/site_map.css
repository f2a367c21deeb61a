section.panel { grid-area: map; gap: 0.5rem; padding-top: 0.4rem }
section :global([role=tablist]) { flex-wrap: wrap; row-gap: 0 }
.lens { display: grid; gap: 0.5rem; margin: 0; padding: 0 }

/* The zoom buttons sit beside the legend, where they cover no tile. */
.lens :global(.zoomable-buttons) { inset: auto 0 calc(100% + 0.4rem) auto }

.tiles { position: relative; width: 100% }
canvas { display: block; width: 100%; height: auto; border-radius: 4px; cursor: crosshair }

.section, .selected, .hovered { position: absolute; pointer-events: none }
.section { display: flex; align-items: end; overflow: hidden }
.section span {
  margin: 0.25rem;
  padding: 0 0.35rem;
  border-radius: 4px;
  background: rgb(10 17 22 / 0.82);
  font-family: var(--mono);
  font-size: 0.72rem;
  white-space: nowrap;
}

.selected { outline: 2px solid white; outline-offset: -1px; box-shadow: inset 0 0 0 1px white }
.hovered { outline: 1px solid white }
@media (max-width: 820px) {
  .section span { margin: 0.1rem; padding: 0 0.2rem; font-size: 0.6rem }
}

.pointed strong { color: var(--foreground) }
