.field-book { display: flex; flex-direction: column; gap: 0.9rem }

.buttons { display: flex; gap: 0.5rem }
.buttons button { gap: 0.6rem; min-height: 3rem; font-size: 1.1rem; touch-action: manipulation }
.buttons .primary { flex: 1; font-weight: 700 }
.buttons :global(kbd kbd) { border-color: #8886; background: none; color: inherit; font-weight: 400 }

/* It comes after the button, which so stays where it is when the note goes. */
.note { margin: 0; color: var(--brass); font-style: italic; text-align: center }
.unkept { color: #ffab9c }

@media (pointer: coarse) {
  .buttons :global(kbd) { display: none }
}

/* Where there's little room, the button comes first, so that it's always in sight. */
@media (max-width: 760px), (max-height: 600px) {
  .buttons, .note { order: -1 }
}
