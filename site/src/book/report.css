section { display: grid; gap: 0.7rem }
h2, p { margin: 0 }
h2 { font-size: 1.7rem; font-weight: 400; line-height: 1.15 }
p { line-height: 1.4 }
.kicker { color: var(--faded); font-variant-caps: small-caps; letter-spacing: 0.04em }
.moral { color: var(--faded) }
.moral strong { color: var(--chalk); font-weight: 400 }
.hint { color: var(--faded); font-style: italic }
.audit { padding-inline-start: 0.6rem; border-inline-start: 3px solid var(--lap) }

/* An audit can make the report taller than the book, but never pushes the buttons out of sight. */
.row { position: sticky; bottom: -0.3rem; margin: -0.3rem; padding: 0.3rem; background: var(--desk) }
