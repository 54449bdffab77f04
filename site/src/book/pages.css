section { display: grid; gap: 0.6rem }
h2, p, dl, dd, ul { margin: 0 }
p { line-height: 1.4 }

h2 {
  display: flex;
  align-items: baseline;
  justify-content: space-between;
  font-size: 1.35rem;
  font-weight: 400;
}

h2 small { border-bottom: 3px solid var(--lap); color: var(--chalk); font-size: 1rem }
section strong { color: var(--brass); font-weight: 400 }

dl { display: grid; grid-template-columns: repeat(3, 1fr); gap: 0.5rem }
dt { color: var(--faded); font-size: 0.9rem; font-style: italic }
dd { font-size: 1.2rem; line-height: 1.2 }

/* It has room for a slip or a run and two lines of advice, so that the button below doesn't move. */
.remark { min-height: 4.2em; font-style: italic }
.slip, .walked-on { display: block }
.slip, .another_way, .too_late { color: #ffab9c }
.tight { color: var(--brass) }

.sum { padding: 0.6rem 0; border-block: 1px solid var(--rule) }
.sum strong { display: block; font-size: 1.9rem }

.legend { display: grid; gap: 0.3rem; padding: 0; color: var(--faded); font-size: 0.92rem }
.legend li { display: flex; align-items: center; gap: 0.5rem; margin: 0 }
.legend strong { color: var(--chalk); font-weight: 400 }
.legend svg { flex: none; width: 1.4rem; --refusal: #ff8f7d }
