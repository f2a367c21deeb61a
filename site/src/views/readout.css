.ours { color: var(--ours) }
.rival { color: var(--rival) }

i { position: absolute; width: 8px; height: 8px; border-radius: 50%; background: currentColor; translate: -50% -50%; pointer-events: none }

.readout {
  position: absolute;
  top: 0.25rem;
  width: max-content;
  padding: 0.3rem 0.5rem;
  border: 1px solid var(--rule);
  border-radius: 6px;
  background: var(--well);
  translate: 0.6rem;
  white-space: nowrap;
  pointer-events: none;
}
.readout.flipped { translate: calc(-100% - 0.6rem) }
