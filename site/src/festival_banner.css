.festival-banner { display: flex; align-items: center; gap: 0.6rem; padding: 0.5rem 1rem; border-radius: var(--radius); background: color-mix(in oklab, var(--gold) 22%, transparent) }
.festival-banner .trophy { flex: none }
.festival-banner p { min-width: 0; margin: 0; overflow-wrap: anywhere }

.celebration { position: relative; gap: 1rem; padding: 2rem 1.25rem 1rem; border: 2px solid var(--gold); overflow: hidden }
.celebration::before { content: ""; position: absolute; inset: 0 0 auto; height: 1.2rem; background: url(/bunting.svg) center top / auto 100% repeat-x }
.celebration .trophy { width: 3rem; height: 3rem; color: light-dark(#9a6a00, var(--gold)) }
.celebration hgroup { min-width: 0 }
.celebration h2 { font: 700 clamp(1.25rem, 4vw, 1.9rem) var(--font-heading) }

@media (prefers-reduced-motion: no-preference) {
  .celebration .trophy { animation: raise-trophy 0.7s ease-out }
}

@keyframes raise-trophy {
  from { transform: translateY(1.5rem) scale(0.4) rotate(-20deg) }
  70% { transform: scale(1.2) rotate(8deg) }
}
