mark {
  --highlighter: light-dark(#ffdf8a, #6f5210);
  padding: 0;
  border-radius: 2px;
  background: var(--highlighter);
  box-shadow: 0 0 0 1px var(--highlighter);
  color: inherit;
}

.differs { text-decoration: underline dotted var(--warning-mark); text-underline-offset: 3px }
