.readout { display: flex; flex-wrap: wrap; align-items: center; gap: 0.75rem; min-height: 5.25rem; font-size: 0.85rem; }
.readout > div { flex: 1 1 8rem; }
.readout p { margin: 0; line-height: 1.35; }
.readout b {
  flex: none;
  min-width: 4rem;
  max-width: 100%;
  min-height: 4rem;
  border-radius: 10px;
  background: var(--muted);
  font-size: 2.5rem;
  font-weight: 400;
  line-height: 4rem;
  text-align: center;
  overflow-wrap: anywhere;
}
.readout .faint { opacity: 0.4; }

/* The button's room is kept in silence, so that scrubbing doesn't shift the page. */
.correct { min-height: 2.25rem; }
