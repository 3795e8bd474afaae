.how-to-play { display: grid; gap: 0.6rem; margin: 0; padding-inline-start: 1.4rem; list-style: decimal; white-space: normal }
.how-to-play li::marker { color: var(--primary-text); font-weight: 700 }
.festival-rules { list-style: disc }
