.bar { display: flex; flex-wrap: wrap; align-items: center; justify-content: space-between; gap: 0.3rem 1rem; width: 100%; }
.tools { --gap: 0; }

/* The buttons are numbered like the slider's marks, where there's no room for long names. */
.arrangements { display: flex; flex-wrap: wrap; gap: 0.3rem; min-width: 0; counter-reset: arrangement; }
.arrangement { max-width: 100%; white-space: normal; overflow-wrap: anywhere; counter-increment: arrangement; }
.arrangement::before { content: counter(arrangement); font-size: 0.75rem; opacity: 0.8; }
.arrangement[aria-pressed="true"] { background: var(--primary-text); color: var(--card); }

form :global(.refusal) { min-height: 1.3em; margin: 0; font-size: 0.85rem; }
