.thumbnail { display: block; width: 100%; height: auto; aspect-ratio: 6 / 5 }
rect { fill: var(--half, light-dark(#dfeecb, #263828)) }
polyline { fill: none; stroke: var(--parade); stroke-width: 2; stroke-linecap: round; stroke-linejoin: round }
