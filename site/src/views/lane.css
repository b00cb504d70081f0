.lane {
  --height: max(44px, var(--depth) * 24px + 8px);
  --level-height: calc((var(--height) - 8px) / var(--depth));
  position: relative;
  isolation: isolate;
  height: var(--height);
  border-top: 1px solid var(--border);
  background: linear-gradient(to right, var(--border) 1px, transparent 1px) 0 0 / calc(100% / 7) 100%;
  background-color: color-mix(in oklab, var(--track) 5%, transparent);
}

.clip, .outline {
  position: absolute;
  top: calc(4.5px + var(--level) * var(--level-height));
  height: calc(var(--level-height) - 2px);
  min-height: 0;
  border-radius: 7px;
}

.outline { z-index: 1; border: 1.5px dashed var(--track-ink); opacity: 0.55; pointer-events: none; }

.clip {
  display: flex;
  align-items: center;
  justify-content: center;
  padding: 0;
  border: 1px solid var(--track);
  background: color-mix(in oklab, var(--track) 42%, var(--card));
  font-size: 0.78rem;
  transition: none;
}
.name { overflow: hidden; padding: 0 2px; text-overflow: ellipsis; white-space: nowrap; }

.unheard {
  background: repeating-linear-gradient(135deg, color-mix(in oklab, var(--track) 24%, var(--card)) 0 5px, var(--card) 5px 10px);
}

/* A clip that's left out of this arrangement is a small pill, which can still be picked up. */
.absent { min-width: 8px; translate: -4px; background: var(--card); }
.absent .name { display: none; }
