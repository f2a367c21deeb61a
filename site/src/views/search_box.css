.search { display: grid; gap: 0.5rem }
label { font: inherit }

.search :global([role=option]) { flex: none }
.result { display: grid; flex: 1; grid-template-columns: 1fr auto; align-items: start; gap: 0 0.5rem; padding-block: 0.2rem; white-space: normal }
.result .note { grid-column: 1 / -1 }
