.your-turn { border-color: var(--parade); box-shadow: 0 0 0 1px var(--parade) }

.directions { display: grid; flex: 1 1 19rem; grid-template-columns: repeat(3, 1fr); gap: 0.5rem }
.directions button { flex-direction: column; gap: 0; height: 3rem; padding: 0 0.25rem; line-height: 1.2 }
.directions span { display: flex; align-items: center; gap: 0.3rem; font-weight: 700; text-transform: capitalize }
.directions small { color: inherit; font-size: 0.75rem }
