.strip {
  position: relative;
  height: 62px;
  margin-top: 8px;
  scroll-margin-block: 4rem;
  border-radius: 7px;
  background: var(--muted);
  cursor: ew-resize;
  touch-action: pan-y;
}

.sound, .brief { position: absolute; bottom: 0; height: 100%; }

.sound {
  display: grid;
  place-content: center;
  justify-items: center;
  box-shadow: inset 1px 0 var(--card), inset -1px 0 var(--card);
  background: var(--sound);
}
.sound b { z-index: 1; font-size: clamp(1.1rem, 3vw, 1.75rem); font-weight: 400; line-height: 1.2; }
.sound small { z-index: 1; color: inherit; font-size: 0.68rem; opacity: 0.8; }

.brief { pointer-events: none; background: repeating-linear-gradient(135deg, var(--muted-foreground) 0 1px, transparent 1px 5px); opacity: 0.5; }
