.visit-plan { width: min(56rem, 100vw - 1rem); max-width: none; font-size: 13px }

header, label { display: flex; flex-wrap: wrap; align-items: center; gap: 8px }
header { justify-content: space-between }
h2, h3, h4, p, ul, li, label { margin: 0 }
input { width: 4rem }
ul { padding: 0; list-style: none }
.summary { margin: 10px 0; font-size: 14px }

section { margin-bottom: 10px; padding: 10px 12px; border-radius: var(--radius); overflow-wrap: anywhere }
h3 { margin-bottom: 6px; font-size: 16px }
h3 small { font: 12px var(--font-sans); color: var(--muted-foreground) }
h4 { font: 600 13px / 1.5 var(--font-sans); color: var(--primary-text) }

.left-over { background: var(--warning-soft) }
.left-over li { padding-top: 4px }

.call-sheet { border: 1px solid var(--border) }
.door, .door li { display: grid; gap: 0 10px }
.door { grid-template-columns: 10rem minmax(0, 1fr); padding: 4px 0; border-top: 1px solid var(--border) }
.door li { grid-template-columns: 10rem 5.5rem minmax(0, 1fr) }

footer { display: flex; flex-wrap: wrap; align-items: center; justify-content: end; gap: 8px; margin-top: 10px }
footer small { flex: 1 1 18rem }

/* The limit and the buttons stay in view, and the pairs left over can't bury the sheets. */
@media screen {
  .visit-plan { display: flex; flex-direction: column; margin-top: 4dvh; max-height: 92dvh }
  .papers { min-height: 5rem; overflow-y: auto }
  .left-over ul { max-height: 30dvh; overflow-y: auto }
}

@media (max-width: 700px) {
  .door { grid-template-columns: minmax(0, 1fr) }
  .door li { grid-template-columns: minmax(0, 1fr) auto; padding: 2px 0 }
  .door .muted { grid-column: 1 / -1 }
}

/* A printed sheet is handed out, so it shares its page with no other address. */
@media print {
  .call-sheet { break-before: page }
  footer { display: none }
}
