.lane {
  --height: max(44px, var(--depth) * 24px + 8px);
  --level-height: calc((var(--height) - 8px) / var(--depth));
  position: relative;
  isolation: isolate;
  height: var(--height);
  border-top: 1px solid var(--border);
  background: linear-gradient(to right, var(--border) 1px, transparent 1px) 0 0 / calc(100% / 7) 100%;
  background-color: color-mix(in oklab, var(--track) 5%, transparent);
}

.lane :global(.clip), .outline {
  position: absolute;
  top: calc(4.5px + var(--level) * var(--level-height));
  height: calc(var(--level-height) - 2px);
  min-height: 0;
  border-radius: 7px;
}

.outline { z-index: 1; border: 1.5px dashed var(--track-ink); opacity: 0.55; pointer-events: none; }
