.order { gap: 0; margin-inline: -0.5rem }
.order li { padding: 0.3rem 0.5rem; border-radius: var(--radius) }
.order li[aria-current] { background: color-mix(in oklab, var(--parade) 14%, transparent); font-weight: 700 }

.moves { display: flex; flex-wrap: wrap; justify-content: end; gap: 0.15rem; max-width: 55%; color: var(--muted-foreground) }
.moves span { display: flex }
