.legend { display: flex; flex-wrap: wrap; align-items: center; gap: 0.25rem 0.6rem; min-height: 1.5rem; padding-right: 7.5rem; font-size: 0.8rem }
.key { display: inline-flex; align-items: center; gap: 0.4rem; min-width: 8.5rem; font-variant-numeric: tabular-nums }
.ramp { display: inline-flex }
i { width: 0.8rem; height: 0.8rem }
.key i { border-radius: 2px }
