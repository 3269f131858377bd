@import "stet/look";

@palette { color: #17606f; gray: warm }

/* Amber always means "undecided", and the sea's color means "counted". */
:root {
  --spacing: 3.5px;
  --radius: 6px;
  --font-heading: "Iowan Old Style", "Palatino Linotype", Georgia, "DejaVu Serif", serif;
  --deep-sea: #12343d;
  --amber: #f2b446;
}

.app {
  display: grid;
  grid-template: auto minmax(0, 1fr) / minmax(0, 1fr);
  height: 100dvh;
  font-variant-numeric: tabular-nums;
}

.sidebar {
  display: flex;
  flex-direction: column;
  height: 100%;
  overflow-y: auto;
  background: var(--sidebar);
}

.stacked { overflow-y: auto }
.stacked .returns { border-top: 1px solid var(--border) }
.stacked .chart { height: 300px }

/* The A or B that ties a form on the card to its row in the table. */
.letter {
  display: inline-block;
  width: 16px;
  border-radius: 50%;
  background: var(--primary);
  color: var(--primary-foreground);
  font: 700 10px / 16px var(--font-sans);
  text-align: center;
  vertical-align: 1px;
}
