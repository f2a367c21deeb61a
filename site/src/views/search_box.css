.search { display: grid; gap: 0.5rem }
label { font: inherit }

.result { display: grid; flex: 1; grid-template-columns: 1fr auto; align-items: start; gap: 0 0.5rem; white-space: normal }
.result .note { grid-column: 1 / -1 }
