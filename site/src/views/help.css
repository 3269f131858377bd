.help { width: min(52rem, 100vw - 2rem); max-width: none }
.columns { --gap: 2rem; --column-width: 17rem }
h3 { margin: 1rem 0 0.25rem }
p, ol { margin: 0.5rem 0 }
.help :global(.shortcuts) { row-gap: 3px; font-size: 13px }
