.inspector {
  display: flex;
  flex-wrap: wrap;
  align-items: center;
  gap: 0.5rem 1rem;
  min-height: 2.9rem;
  padding-top: 0.75rem;
  border-top: 1px solid var(--border);
  font-size: 0.82rem;
}

.gesture { display: flex; align-items: center; gap: 0.35rem; color: var(--track-ink); font-size: inherit; font-weight: 600; white-space: nowrap; }
.delete { margin-inline-start: auto; }

.spans { display: grid; grid-template-columns: repeat(auto-fill, minmax(min(22rem, 100%), 1fr)); gap: 0.35rem 1rem; width: 100%; }
.span { display: grid; grid-template-columns: minmax(0, 1fr) auto auto auto 7.25rem; align-items: center; gap: 0.35rem; }
.span input { width: 3.4rem; text-align: end; }
.span button { padding-inline: 0; }
.name { line-height: 1.15; overflow-wrap: anywhere; }

@media (max-width: 24rem) {
  .span { grid-template-columns: auto auto auto 7.25rem; justify-content: start; }
  .name { grid-column: 1 / -1; }
}
