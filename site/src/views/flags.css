/* The lines end where the labels begin, so none can cross a label. */
.flag { position: absolute; top: -0.25rem; bottom: 0; width: 6px; border-left: 1px dashed rgb(255 255 255 / 0.4) }

/* labels.stet counts on letters of one width, and leaves one to spare for the padding. */
.label, .ruler { font-family: var(--mono) }
.label {
  position: absolute;
  bottom: calc(100% + 0.25rem);
  padding: 0 0.35ch;
  border-radius: 3px;
  background: var(--accent);
  line-height: 1.3;
  white-space: nowrap;
}
.flag .label { bottom: 100%; margin-left: -1px }

/* It's as wide as the chart, and as tall as a letter is wide. */
.ruler { position: absolute; inset-inline: 0; height: 1ch; visibility: hidden }
