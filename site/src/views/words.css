.headline { display: flex; flex-wrap: wrap; align-items: center; gap: 0.25rem 1.5rem; padding: 0.7rem 0; }
.headline h2 { margin: 0; min-width: min(20rem, 100%); font-size: clamp(1.8rem, 4vw, 2.4rem); font-weight: 400; overflow-wrap: anywhere; }
.headline h2 span { color: var(--primary-text); font-size: 0.75em; }
.headline p { flex: 1 1 22rem; min-width: 0; margin: 0; color: var(--muted-foreground); font-size: 0.95rem; overflow-wrap: anywhere; }
