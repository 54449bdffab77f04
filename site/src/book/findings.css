.findings { display: grid; gap: 0.3rem; line-height: 1.4 }
p, ol, li { margin: 0 }
ol { padding-inline-start: 1.3em; font-size: 0.92rem }
li::marker, strong { color: var(--brass); font-weight: 400 }
.aside { color: var(--faded); font-size: 0.92rem; font-style: italic }
