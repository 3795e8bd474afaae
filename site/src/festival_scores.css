.entrant { display: grid; grid-template-columns: 1.25rem max-content; width: max-content; justify-content: start; justify-items: start; align-items: baseline }
.entrant .place { color: var(--muted-foreground) }
.entrant .badge { grid-column: 2 }
.entrant-name { max-width: min(24vw, 13rem); overflow: hidden; text-overflow: ellipsis; white-space: nowrap }

.listed-festival { --gap: 0.5rem; overflow-wrap: anywhere }
