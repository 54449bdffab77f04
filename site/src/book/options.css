.options { display: flex; flex-wrap: wrap; align-items: center; gap: 0.2rem }
.options :global(button) { padding-inline: 0.5rem }
