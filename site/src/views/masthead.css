.masthead {
  display: flex;
  flex-wrap: wrap;
  align-items: center;
  gap: 6px 12px;
  padding: 8px 14px;
  background: var(--deep-sea);
  color: #f4f1e8;
}

.masthead > :global(svg) { width: 32px; height: 32px; color: var(--amber) }
hgroup { display: block }
h1 { font-size: 20px; line-height: 1.2 }
p, dt { margin: 0; color: #a9c6cc; font-size: 12px }

dl { display: flex; gap: 44px; margin: 0 auto }
dl > div { position: relative; display: block }
dd { margin: 0; font: 22px / 1.15 var(--font-heading); font-variant-numeric: lining-nums tabular-nums }
dd::before { position: absolute; left: -30px; color: #7fa5ad }
.less dd::before { content: "−" }
.equals dd::before { content: "=" }
.equals dd { font-weight: 700 }
.doubt dd { color: var(--amber) }

.buttons { display: flex; gap: 2px }

@media (max-width: 900px) {
  .masthead { column-gap: 8px }
  dl { order: 1; flex-basis: 100%; justify-content: center; gap: 30px }
  dd { font-size: 18px }
  dd::before { left: -22px }
  p, .masthead > :global(svg), .buttons > button:not(.icon) > :global(svg) { display: none }
  .buttons { margin-left: auto }
}
