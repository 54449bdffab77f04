.field-book { display: flex; flex-direction: column; gap: 0.9rem }

#main-button {
  flex: none;
  gap: 0.75rem;
  min-height: 3rem;
  font-size: 1.15rem;
  font-weight: 700;
  touch-action: manipulation;
}

#main-button :global(kbd kbd) { border-color: #0004; background: none; color: inherit; font-weight: 400 }

@media (hover: none) {
  #main-button :global(kbd) { display: none }
}
