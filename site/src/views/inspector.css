.inspector { display: grid; gap: 0.75rem 1.5rem; scroll-margin-top: 10rem }

@media (640px <= width <= 1240px) {
  .inspector { grid-template-columns: 1fr 1fr }
}

header {
  display: grid;
  grid-column: 1 / -1;
  grid-template-columns: 1fr auto;
  align-items: start;
  gap: 0.1rem 0.5rem;
  padding-top: 0.75rem;
  border-top: 1px solid var(--rule);
}
header p { grid-column: 1 / -1 }

.part { display: grid; align-content: start; gap: 0.5rem }

.answer { display: grid; gap: 0.15rem; padding: 0.55rem 0.7rem; border-radius: 8px; background: var(--well) }
.answer h3 { color: var(--muted-foreground); font-size: 0.7rem; letter-spacing: 0.05em; text-transform: uppercase }
.address { color: var(--muted-foreground) }
.outdated { color: var(--old-answer) }
.moved { color: var(--old-link) }

/* The line keeps its room, so that nothing jumps when the wait ends. */
.recrawl { display: grid; gap: 0.25rem }
#waiting { min-height: 1lh; color: var(--ours) }

.bars { position: relative; display: flex; align-items: end; height: 4.5rem; border-bottom: 1px solid var(--rule) }
.bars i { flex: 1; min-height: 1px; margin-inline: 1px; border-radius: 2px 2px 0 0; background: var(--ours); transition: height 0.2s }
.bars b { position: absolute; inset-block: -0.2rem; border-left: 2px dashed white; translate: -1px }
.ends { display: flex; justify-content: space-between; margin-top: 0.2rem; font-size: 0.72rem }

dl { display: grid; grid-template-columns: auto 1fr; gap: 0.2rem 0.5rem; font-size: 0.87rem }
dt { color: var(--muted-foreground) }
dt.guess { color: var(--ours) }
dt.truth { color: white }
dd { text-align: end; font-variant-numeric: tabular-nums }
