.how-to-play { display: grid; gap: 0.6rem; margin: 0; padding-inline-start: 1.4rem; list-style: decimal; white-space: normal }
.how-to-play li::marker { color: var(--primary-text); font-weight: 700 }
.festival-rules { list-style: disc }

/* "Got it" gets the focus, so unless it stays in sight, the browser scrolls past the rules to it. */
dialog.rules { padding-bottom: 0 }
dialog.rules > footer { position: sticky; bottom: 0; margin-top: 1rem; padding-block: 0.75rem; border-top: 1px solid var(--border); background: inherit }
