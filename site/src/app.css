.words { display: grid; grid-template-columns: minmax(0, 1fr) auto; align-items: center; gap: 0.75rem; }
.full-width { grid-column: 1 / -1; }

.threshold { display: flex; flex-wrap: wrap; align-items: center; }
.threshold label { min-width: 7.25rem; font-size: 0.82rem; font-weight: 600; }
.threshold :global(input) { width: 10rem; margin-inline-end: 0.75rem; }
.threshold b { color: var(--foreground); }
