header {
  grid-area: bar;
  position: sticky;
  top: 0;
  z-index: 5;
  display: flex;
  flex-wrap: wrap;
  align-items: center;
  gap: 0.5rem 1rem;
  margin-bottom: -0.75rem;
  padding: 0.75rem 0;
  background: var(--ground);
}

.title { display: flex; flex: 1 1 16rem; align-items: center; gap: 0.7rem }
.title :global(svg) { flex: none; width: 2rem; height: 2rem; color: var(--ours) }
h1 { margin: 0; font-size: 1.2rem; line-height: 1.2 }

#clock { font-family: var(--mono); font-size: 1rem; white-space: nowrap }
.controls { display: flex; flex-wrap: wrap; align-items: center; gap: 0.4rem }
.play { min-width: 5.6rem }

@media (max-width: 820px) {
  header { position: static }
  .title { flex-basis: 100% }
  #clock { flex-basis: 100% }
  .controls { gap: 0.2rem }
}
