.festival-banner { display: flex; align-items: center; gap: 0.6rem; padding: 0.5rem 1rem; border-radius: var(--radius); background: color-mix(in oklab, var(--gold) 22%, transparent) }
.festival-banner > svg { flex: none }
.festival-banner p { min-width: 0; margin: 0; overflow-wrap: anywhere }
