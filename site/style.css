@import "stet/look";

@palette { color: #2cc5b0; gray: cool }

:root {
  --font-size: 14px;
  --radius: 8px;
  --ground: #0a1116;
  --panel: #111b22;
  --well: #0c151b;
  --rule: #22323d;
  --ours: #4fe0c8;
  --rival: #a9a3d9;
  --old-answer: #ff7452;
  --old-link: #f5c84c;
  --background: var(--panel);
  --mono: ui-monospace, "SF Mono", Menlo, Consolas, "Liberation Mono", monospace;
}

/* The console is always dark, and the look's own surfaces are tinted to match it. */
.console {
  --card: var(--panel);
  --popover: #182630;
  --muted: #1b2a34;
  --secondary: #1f303b;
  --accent: #263a47;
  --border: var(--rule);
}

html, body, .console { background: var(--ground) }

h2 { margin: 0; font-size: 1.05rem }
h3 { margin: 0; font-size: 0.9rem }
p, dl, dd { margin: 0 }

.panel {
  display: flex;
  flex-direction: column;
  gap: 0.75rem;
  min-width: 0;
  padding: 1rem;
  border: 1px solid var(--rule);
  border-radius: 12px;
  background: var(--panel);
}

.note { color: var(--muted-foreground); font-size: 0.8rem; line-height: 1.4 }
td.address { vertical-align: middle; line-height: 1.8 }
.address { font-family: var(--mono); font-size: 0.78rem; overflow-wrap: anywhere }

.standing { padding: 0.05rem 0.5rem; border-radius: 1rem; color: var(--ground); font-size: 0.75rem; font-weight: 700; white-space: nowrap }
.standing.fresh { background: #175456; color: #c9fff5 }
.standing.old_answer { background: var(--old-answer) }
.standing.old_link { background: var(--old-link) }

/* A toast has only its text and its ×. The blank button that `announce` asks for is hidden, with its key. */
.toast > :not(:first-child, :last-child) { display: none }

/* The list of the flags that share a label. */
.floating-panel.covered {
  --popover-width: max-content;
  font: 0.8rem / 1.5 var(--font-sans);
  white-space: normal;
}
.covered > * { overscroll-behavior: contain }

/* The keys may have opened it already when it's tapped. */
.plot:has(#tapped) .label > .covered { display: none }

.reader { grid-area: reader; display: grid; grid-template-rows: 1fr auto; gap: 0.75rem }

.console {
  display: grid;
  grid-template:
    "bar bar bar"
    "desk score reader"
    "desk map reader" 1fr
    "recrawls recrawls recrawls"
    "records records records"
    / 17.5rem minmax(0, 1fr) 19.5rem;
  gap: 0.75rem;
  max-width: 112rem;
  margin: 0 auto;
  padding: 0 1rem 2rem;
}

@media (max-width: 1240px) {
  .console {
    grid-template: "bar bar" "desk score" "desk map" 1fr "reader reader" "recrawls recrawls"
      "records records" / 17rem minmax(0, 1fr);
  }
}

@media (max-width: 820px) {
  .console {
    grid-template: "bar" "score" "map" "desk" "reader" "recrawls" "records" / minmax(0, 1fr);
    padding-inline: 0.5rem;
  }
}
