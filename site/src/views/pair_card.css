.pair-card { display: grid; gap: 9px; padding: 12px; font-size: 13px }

header { display: flex; align-items: center; gap: 4px }
h2 { flex: 1; margin: 0; font-size: 15px }
h2 small { font: 12px var(--font-sans); color: var(--muted-foreground) }

.forms, .choices, .doorsteps { display: grid; grid-template-columns: repeat(2, minmax(0, 1fr)); gap: 6px 8px }

/* The two forms share their rows, so that each line stays level with its counterpart. */
.forms { row-gap: 0 }
.form, dl { display: grid; grid-template-rows: subgrid }

.form {
  grid-row: span 8;
  border: 1px solid var(--border);
  border-radius: var(--radius);
  background: var(--card);
  box-shadow: 0 1px 3px rgb(0 0 0 / 8%);
  transition: opacity 200ms;
}

.form.faded { border-style: dashed; border-color: var(--input); box-shadow: none; opacity: 0.6 }

h3 { margin: 0; padding: 7px 8px; border-bottom: 1px solid var(--border); font: 600 13px var(--font-sans) }
h3, dd { overflow-wrap: anywhere }

dl {
  grid-row: span 7;
  grid-template-columns: auto minmax(0, 1fr);
  gap: 1px 6px;
  margin: 0;
  padding: 6px 8px;
  font-size: 12px;
}

dt { color: var(--muted-foreground); font-size: 11px; font-weight: 400 }
dd { margin: 0 }

.clues { display: flex; flex-wrap: wrap; gap: 4px; margin: 0; padding: 0 }
.clues li { margin: 0; font-size: 11px }

.ruling, .notice {
  display: flex;
  align-items: center;
  gap: 8px;
  min-height: 52px;
  padding: 6px 10px;
  border-radius: var(--radius);
  background: var(--warning-soft);
}

.ruling.settled { background: var(--selected) }
.notice { justify-content: space-between; background: var(--success-soft); font-weight: 600 }
.ruling p { flex: 1; margin: 0 }

.choices :global([aria-pressed="true"]) {
  background: var(--selected);
  box-shadow: inset 0 0 0 1.5px var(--primary-text);
}

blockquote { margin: 0; padding: 0 0 0 10px; border-left: 2px solid var(--primary-text) }
q { display: block; font-size: 12px; color: var(--foreground); font-style: italic }
cite { color: var(--muted-foreground); font-size: 11px; font-style: normal }

.cursor-note { margin: 0; padding-left: 10px; border-left: 2px solid var(--warning-mark) }
