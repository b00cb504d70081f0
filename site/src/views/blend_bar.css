.blend { display: flex; flex-wrap: wrap; align-items: center; gap: 0.4rem; }
.play { min-width: 10rem; }
.whereabouts { margin: 0 0.25rem; min-width: 0; color: var(--muted-foreground); font-size: 0.85rem; overflow-wrap: anywhere; }
.percent { color: var(--foreground); white-space: nowrap; }

.slider { display: grid; grid-template-columns: minmax(0, 1fr); width: 100%; margin-top: 0.3rem; }
.slider :global(input) { position: relative; width: 100%; max-width: none; margin: 0; }

.marks { display: flex; justify-content: space-between; margin: -6px 8px 0; pointer-events: none; }
.marks span { display: grid; justify-content: center; justify-items: center; width: 0; color: var(--muted-foreground); font-size: 0.75rem; line-height: 1.2; }
.marks span::before { content: ""; width: 1px; height: 6px; background: currentColor; }

.band { display: flex; margin: 0 8px -6px; }
.band div { display: flex; flex: 1; min-width: 0; }
.band span {
  display: flex;
  flex-wrap: wrap;
  justify-content: center;
  flex-basis: 0;
  min-width: 0;
  height: 1.6rem;
  overflow: hidden;
  clip-path: inset(0 1px round 5px);
  background: var(--muted);
  color: var(--muted-foreground);
  font-size: 1.05rem;
  line-height: 1.6rem;
  white-space: nowrap;
}

/* A label that doesn't fit beside this empty item wraps to a second line, which is out of sight. */
.band span::before { content: ""; height: 200%; }
.band i { flex: none; padding-inline: 2px; font-style: normal; }
.band .current { background: color-mix(in oklab, var(--primary-text) 16%, var(--card)); color: var(--foreground); }

@media (max-width: 40rem) {
  .play { flex: 1; }
  .whereabouts { width: 100%; margin: 0; }
}
