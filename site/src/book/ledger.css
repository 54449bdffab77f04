.ledger :global(:is(div, table, thead, tr, th, td)) { background: none }
.ledger :global(div) { margin-inline: 0; padding-inline: 0; border: 0; border-radius: 0 }
.ledger :global(:is(th, td)) { height: auto; padding: 0.2rem 0.3rem; border-color: var(--rule); font-size: 0.95rem }
.ledger :global(th) { color: var(--faded); font-style: italic; font-weight: 400 }

.ink::before {
  content: "";
  display: inline-block;
  width: 1em;
  height: 4px;
  margin-inline-end: 0.4em;
  background: var(--lap);
  vertical-align: middle;
}

.pay {
  display: flex;
  align-items: baseline;
  justify-content: space-between;
  margin: 0;
  padding: 0.2rem 0.3rem;
  border-top: 3px double var(--rule);
}

.pay strong { color: var(--brass); font-size: 1.6rem; font-weight: 400 }
.best { margin: 0; color: var(--faded); font-style: italic }
