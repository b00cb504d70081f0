.inspector {
  display: flex;
  flex-wrap: wrap;
  align-items: center;
  gap: 0.5rem 1rem;
  min-height: 2.9rem;
  padding-top: 0.75rem;
  border-top: 1px solid var(--border);
  font-size: 0.82rem;
}

.gesture, .span, .buttons { display: flex; align-items: center; gap: 0.35rem; }
.gesture { color: var(--track-ink); font-size: inherit; font-weight: 600; white-space: nowrap; }
.span input { width: 3.4rem; text-align: end; }
.buttons { margin-inline-start: auto; }
