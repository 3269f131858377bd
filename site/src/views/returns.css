.returns {
  --name-width: 180px;
  position: relative;
  display: flex;
  flex-direction: column;
  height: 100%;
  padding-top: 10px;
}

/* These rules make the data table compact, and let it fill the height that's left. */
.returns :global(.data-grid) {
  flex: 1;
  min-height: 0;
  margin: 0;
  padding: 0;
  border-top: 1px solid var(--border);
}

.returns :global(.data-grid :is(td, th)) { font-size: 13px; text-align: start; vertical-align: middle }
.returns :global(.data-grid tr[aria-rowindex] > :is(td, th)) { height: 27px; padding: 0 4px 0 8px }
.returns :global(.data-grid tr[aria-rowindex] > :first-child) { padding-left: 12px }
.returns :global(.data-grid th .table-sort) { flex-direction: row; justify-content: start; font-size: 12px }
.returns :global(.table-group .table-count) { display: none }
.returns :global(.table-group button) { padding-inline: 0 }
.returns :global(.table-group svg) { visibility: visible; opacity: 1 }

/* The grid pins the first cell of a row, but not of a heading. */
.returns :global(.table-group td:first-child) { position: sticky; left: 0; z-index: 1 }

/* A heading's figures run on over the empty cells beside them, and stay put as it scrolls. */
.returns :global(.table-group td:has(.figures)) {
  position: sticky;
  left: var(--name-width);
  z-index: 1;
  overflow: visible;
}

.returns :global(.data-grid td :is(input, select)) {
  height: 25px;
  min-height: 0;
  padding: 0;
  color: var(--foreground);
  font-style: normal;
}

.no-row :global(.data-grid td.is-current) { outline: none }

.returns :global(.grid-news) {
  min-height: 0;
  margin: 0;
  padding: 0 12px;
  background: var(--selected);
  font-size: 13px;
  line-height: 28px;
}

.returns :global(tr:has(.is-undecided)) {
  --row-background: color-mix(in oklab, var(--warning-soft) 55%, var(--background));
}

.returns :global(tr:has(.is-visitor) td) {
  color: color-mix(in oklab, var(--muted-foreground) 75%, var(--background));
  font-style: italic;
}

.is-resident { color: var(--muted-foreground) }
.is-undecided { color: var(--warning); font-weight: 600 }
.standing { margin-right: 5px }

.figures {
  display: flex;
  align-items: center;
  width: max-content;
  color: var(--muted-foreground);
  font-weight: 400;
}

.figures > span { min-width: 92px; padding-right: 12px }
.figures > span + span { min-width: 108px }
.figures b { color: var(--foreground) }
.figures .doubt, .figures .doubt b { color: var(--warning) }
.figures .firm { color: var(--primary-text) }

.notches {
  max-width: 320px;
  height: 11px;
  background: repeating-linear-gradient(90deg, var(--warning-mark) 0 2px, transparent 2px 4px);
}

.totals {
  display: flex;
  flex-wrap: wrap;
  align-items: center;
  padding: 8px 12px;
  border-top: 3px double var(--input);
  background: var(--muted);
  font-size: 13px;
}

.totals > strong { width: calc(var(--name-width) - 4px) }
.totals .notches { display: none }

/* A phone has no room for a heading's three figures on one line. */
@media (max-width: 600px) {
  .figures { flex-wrap: wrap; width: 178px; padding: 3px 0; font-size: 12px }
  .figures > span, .figures > span + span { min-width: 0; padding-right: 8px }
  .notches { display: none }
  .totals > strong { flex: 1; width: auto }
}
