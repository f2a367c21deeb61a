section.panel { grid-area: records; padding-top: 0.4rem }
.book { display: grid; grid-template-columns: minmax(0, 1fr); gap: 0.75rem; margin: 0; padding: 0 }
