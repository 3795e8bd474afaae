.headline { flex-wrap: nowrap; min-height: 4.75rem }
.popper { flex: none; width: 2rem; height: 2rem; color: var(--parade) }

.halves { display: flex; flex-wrap: wrap; gap: 0 1rem }
.halves span { display: flex; align-items: center; gap: 0.35rem }
.halves span::before { content: ""; width: 0.85rem; height: 0.85rem; border-radius: 0.25rem; background: var(--half) }

.caption { text-align: center }

aside { --gap: 0.75rem }
.result .row { --gap: 0.5rem; flex-wrap: nowrap }
.result.chosen { border-color: var(--foreground) }
.points { white-space: nowrap }

@media (min-width: 56rem) {
  .board { position: sticky; top: 4rem }
}
