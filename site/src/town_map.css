/* The map is as wide as it can be while its whole height fits in the window. */
.town-map {
  position: relative;
  width: min(100%, max(22rem, (100dvh - 18rem) * var(--shape)));
  margin-inline: auto;
  user-select: none;
}

.town-map > svg { display: block; width: 100%; height: auto }

.countryside { fill: light-dark(#d3e6bf, #1d2b20) }
.streets { stroke: light-dark(#8fb97c, #35523a); stroke-width: 18 }
.streets, .gate { fill: light-dark(#fbf4e4, #4a443c) }
.finish rect { fill: #fff }
.finish path { fill: #3b3330; fill-rule: evenodd }

.lawn { fill: var(--half, light-dark(#dfeecb, #263828)) }
.walls { fill: light-dark(#fffdf8, #f0e4cc); stroke: #0002 }
.sign { color: #4b3f39 }
.lot text { font-size: 13px; font-weight: 600; text-anchor: middle; fill: var(--foreground) }

.roof { fill: currentColor; stroke: currentColor; stroke-width: 3; stroke-linejoin: round }
.roof-0 { color: #c9795b }
.roof-1 { color: #7d93a8 }
.roof-2 { color: #a8846b }
.roof-3 { color: #d1a356 }
.roof-4 { color: #a3798f }

.route, .band { fill: none; stroke-linecap: round; stroke-linejoin: round }
.route { stroke: var(--parade); stroke-width: 15 }
.band { stroke: #ffe9a8; stroke-width: 6; stroke-dasharray: 0 20 }
.drummer { color: #fff }
.drummer circle { fill: var(--parade); stroke: #fff; stroke-width: 3 }

.mark { color: var(--on-errand); fill: var(--errand) }
.mark .ring { fill: none; stroke: var(--errand); stroke-width: 4 }
.mark text { fill: currentColor; font-size: 15px; font-weight: 700; text-anchor: middle }

.signpost { color: var(--parade); cursor: pointer }
.signpost circle { fill: #fff; stroke: var(--parade); stroke-width: 3 }
.signpost:hover { color: #fff }
.signpost:hover circle { fill: var(--parade) }

@media (max-width: 40rem) {
  .lot text { font-size: 16px }
}

@media (prefers-reduced-motion: no-preference) {
  .lawn { transition: fill 0.6s calc(var(--column) * 0.15s) }
  .band { animation: march 0.6s linear 4 }
  .drummer { transition: translate 0.5s ease-out }
}

@keyframes march { to { stroke-dashoffset: -20 } }
