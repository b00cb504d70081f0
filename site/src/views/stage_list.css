.group { display: grid; grid-template-columns: minmax(0, 1fr); gap: 0.3rem; overflow-wrap: anywhere; }
.group h3 { margin: 0; font-family: inherit; font-size: 0.9rem; }
.stages { display: grid; gap: 0.35rem; margin: 0; padding: 2px; list-style: none; }

.stage {
  display: grid;
  grid-template-columns: 1fr auto;
  align-items: baseline;
  gap: 0.2rem 0.5rem;
  width: 100%;
  padding: 0.4rem 0.75rem 0.5rem;
  border: 1px solid var(--border);
  border-radius: 9px;
  text-align: start;
}
.stage[aria-current="true"] { border-color: var(--primary-text); background: color-mix(in oklab, var(--primary-text) 6%, var(--card)); }
.stage b { font-size: 1.4rem; font-weight: 400; line-height: 1.25; overflow-wrap: anywhere; }
.range { color: var(--muted-foreground); font-size: 0.8rem; }

.events { display: flex; flex-wrap: wrap; grid-column: 1 / -1; gap: 0.25rem; font-size: 0.85rem; }
.event { --tone: #8a8580; padding: 0 0.5rem; border-radius: 1rem; background: color-mix(in oklab, var(--tone) 24%, var(--card)); }
.kind-appears, .kind-splits { --tone: #2fa35c; }
.kind-merges { --tone: #4688e0; }
.kind-hidden { --tone: #9a6bd6; }
.kind-lost { --tone: #e0527a; }
