.frame {
  display: grid;
  flex: 1;
  grid-template-columns: var(--heading-width) minmax(0, 1fr);
  min-height: max(15rem, var(--changes) * 8rem);
  max-height: max(36rem, var(--changes) * 16rem);
}

/* Each name is level with its arrangement, and those at the ends stay inside the picture. */
.axis { position: relative; font-size: 0.82rem; font-weight: 600; line-height: 1.2; }
.axis::before { content: ""; position: absolute; inset: 0 1.1rem; border-inline-start: 1px dashed var(--muted-foreground); }
.axis span { position: absolute; inset-inline: 0 0.3rem; padding-block: 0.2rem; translate: 0 -50%; background: var(--card); overflow-wrap: anywhere; }
.axis span:first-child { translate: 0 -0.2rem; }
.axis span:last-child { translate: 0 calc(0.2rem - 100%); }

.map { position: relative; border-radius: 7px; background: var(--muted); cursor: crosshair; touch-action: pan-y; user-select: none; }
.map > * { position: absolute; pointer-events: none; }
.map svg { width: 100%; height: 100%; }
.map b { translate: -50% -50%; font-size: clamp(1.1rem, 3vw, 1.6rem); font-weight: 400; }
polygon { fill: var(--sound); stroke: var(--card); stroke-width: 2; vector-effect: non-scaling-stroke; }

.divider { width: 100%; border-top: 1px dashed var(--muted-foreground); }
.level { width: 100%; height: 1px; background: var(--foreground); }
.level i { position: absolute; width: 11px; height: 11px; translate: -5px -5px; border-radius: 50%; background: inherit; }
