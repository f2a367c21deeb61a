.desk { grid-area: desk; display: grid; grid-template-rows: auto 1fr; gap: 0.75rem }

.task { display: grid; gap: 0.45rem; padding-top: 0.75rem; border-top: 1px solid var(--rule) }
h3 label { font: inherit }

.releases { display: grid; grid-template-columns: repeat(3, 1fr); gap: 0.4rem }
.releases button { flex-direction: column; gap: 0; height: auto; padding: 0.4rem 0 }
.releases small { color: var(--muted-foreground); font-family: var(--mono); font-size: 0.72rem }

.budget-title { display: flex; justify-content: space-between }
#budget-figure { color: var(--ours); font-variant-numeric: tabular-nums }
#budget { width: 100%; margin: 0 }

/* The gauge is inset by half of the slider's thumb, so that their scales line up. */
.gauge { position: relative; height: 5px; margin-inline: 8px; border-radius: 3px; background: var(--rule) }
.used { height: 100%; border-radius: 3px; background: var(--ours) }
.forbidden {
  position: absolute;
  inset: -2px 0;
  border-left: 2px solid var(--old-link);
  background: repeating-linear-gradient(135deg, rgb(245 200 76 / 0.55) 0 2px, transparent 2px 5px);
}
.capped { color: var(--old-link) }

.habit { display: flex; align-items: center; justify-content: space-between; gap: 0.75rem; font-weight: 600 }
.habit small { display: block; font-weight: 400 }
.habit input { flex: none }
#retired { color: var(--ours); font-variant-numeric: tabular-nums }
