.timeline {
  position: relative;
  display: grid;
  grid-template-columns: var(--heading-width) minmax(0, 1fr);
  outline: none;
  user-select: none;
}

.heading, .result, .unit { display: flex; align-items: center; font-size: 0.82rem; }
.heading { justify-content: space-between; border-top: 1px solid var(--border); }
.heading > span { color: var(--track-ink); font-weight: 600; line-height: 1.1; }
.result { margin-top: 8px; font-weight: 600; }
.unit, .ruler { color: var(--muted-foreground); font-size: 0.72rem; }

.ruler { position: relative; height: 28px; }
.ruler span { position: absolute; top: 6px; translate: -50%; }

/* An unseen slider gives the playhead its pointer, touch and keys. It overhangs by half a thumb on
   each side, so that it lines up with the lanes. */
.ruler :global(input) {
  position: absolute;
  inset: 0 -8px;
  width: calc(100% + 16px);
  max-width: none;
  height: 100%;
  margin: 0;
  opacity: 0;
  cursor: ew-resize;
}

.overlay { position: absolute; inset: 22px 0 56px var(--heading-width); pointer-events: none; }
.playhead { position: absolute; height: 100%; width: 1px; background: var(--foreground); }
.playhead::before {
  content: "";
  position: absolute;
  inset: -17px -6px auto;
  height: 19px;
  border-radius: 4px 4px 9px 9px;
  background: inherit;
}
.timeline:has(.ruler :global(input:focus-visible)) .playhead::before { outline: 2px solid var(--ring); outline-offset: 2px; }
