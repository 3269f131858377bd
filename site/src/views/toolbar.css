.tools {
  display: flex;
  flex: none;
  flex-wrap: wrap;
  align-items: center;
  gap: 6px;
  padding: 0 12px 8px;
  font-size: 13px;
  white-space: nowrap;
}

.settle { display: flex; flex-wrap: wrap; gap: 6px }

@media (max-width: 600px) {
  .segmented { flex-wrap: wrap }
  .segmented button { padding-inline: 7px }
}
