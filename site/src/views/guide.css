.guide { width: 40rem; max-width: calc(100vw - 2rem) }
h2 { outline: none }
dl { display: grid; grid-template-columns: auto 1fr; gap: 0.7rem 1.25rem; margin-block: 1rem }
dt { color: var(--primary-text); font-size: inherit; font-weight: 600 }
dd { margin: 0 }
footer { display: flex; justify-content: end }
