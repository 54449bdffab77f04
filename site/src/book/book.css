.field-book { display: flex; flex-direction: column; gap: 0.9rem }

/* If they don't fit in one row, the main button stays where it is and the others go below it. */
.buttons { display: flex; flex-wrap: wrap-reverse; gap: 0.5rem }

.buttons button {
  flex: auto;
  gap: 0.6rem;
  min-height: 3rem;
  padding-inline: 0.5rem;
  font-size: 1.1rem;
  touch-action: manipulation;
}

.buttons .primary { font-weight: 700 }
.buttons :global(kbd kbd) { border-color: #8886; background: none; color: inherit; font-weight: 400 }

/* It comes after the button, which so stays where it is when the note goes. */
.note { margin: 0; color: var(--brass); font-style: italic; text-align: center }
.unkept { color: #ffab9c }

@media (pointer: coarse) {
  .buttons :global(kbd) { display: none }
}

/* Where there's little room, the button comes first, so that it's always in sight. */
@media (max-width: 760px), (max-height: 600px) {
  .buttons, .note { order: -1 }
}
