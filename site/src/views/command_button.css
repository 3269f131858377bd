button :global(kbd) {
  min-width: 0;
  padding: 0;
  border: 0;
  background: none;
  box-shadow: none;
  color: inherit;
  font-size: 10px;
}

button > :global(kbd) { opacity: 0.75 }

@media (hover: none) and (max-width: 900px) {
  button :global(kbd) { display: none }
}
