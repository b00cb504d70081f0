.clip {
  display: flex;
  align-items: center;
  justify-content: center;
  padding: 0;
  border: 1px solid var(--track);
  background: color-mix(in oklab, var(--track) 42%, var(--card));
  font-size: 0.78rem;
  transition: none;
  cursor: grab;
  touch-action: none;
}
.chosen { z-index: 2; box-shadow: 0 0 0 2px var(--track-ink); }

/* These mark the ends, by which a clip is stretched. */
.clip::before, .clip::after { content: ""; position: absolute; inset-block: 0; width: min(10px, 25%); cursor: ew-resize; }
.clip::before { left: -1px; }
.clip::after { right: -1px; }
.clip:is(:hover, .chosen)::before, .clip:is(:hover, .chosen)::after {
  background: linear-gradient(var(--track-ink) 0 0) center / 2px 45% no-repeat;
}

.name { overflow: hidden; padding: 0 2px; text-overflow: ellipsis; white-space: nowrap; }

.unheard {
  background: repeating-linear-gradient(135deg, color-mix(in oklab, var(--track) 24%, var(--card)) 0 5px, var(--card) 5px 10px);
}

/* A clip that's left out of this arrangement is a small pill, which can still be picked up. */
.absent { min-width: 8px; translate: -4px; background: var(--card); }
.absent .name { display: none; }
