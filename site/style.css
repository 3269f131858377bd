@import "stet/look";

@palette { color: #17606f; gray: warm }

/* Amber always means "undecided", and the sea's color means "counted". */
:root {
  --spacing: 3.5px;
  --radius: 6px;
  --font-heading: "Iowan Old Style", "Palatino Linotype", Georgia, "DejaVu Serif", serif;
  --deep-sea: #12343d;
  --amber: #f2b446;
  --highlighter: light-dark(#ffdf8a, #6f5210);
}

mark {
  padding: 0;
  border-radius: 2px;
  background: var(--highlighter);
  box-shadow: 0 0 0 1px var(--highlighter);
  color: var(--foreground);
}

.app {
  display: grid;
  grid-template: auto minmax(0, 1fr) / minmax(0, 1fr);
  height: 100dvh;
  font-variant-numeric: tabular-nums;
}
