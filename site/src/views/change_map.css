.frame { display: grid; flex: 1; grid-template-columns: var(--heading-width) minmax(0, 1fr); min-height: 15rem; max-height: 36rem; }

.axis { display: flex; flex-direction: column; gap: 0.3rem; font-size: 0.82rem; font-weight: 600; }
.axis i { flex: 1; margin-inline-start: 1.1rem; border-inline-start: 1px dashed var(--muted-foreground); }

.map { position: relative; border-radius: 7px; background: var(--muted); cursor: crosshair; touch-action: pan-y; user-select: none; }
.map > * { position: absolute; pointer-events: none; }
.map svg { width: 100%; height: 100%; }
.map b { translate: -50% -50%; font-size: clamp(1.1rem, 3vw, 1.6rem); font-weight: 400; }
polygon { fill: var(--sound); stroke: var(--card); stroke-width: 2; vector-effect: non-scaling-stroke; }

.level { width: 100%; height: 1px; background: var(--foreground); }
.level i { position: absolute; width: 11px; height: 11px; translate: -5px -5px; border-radius: 50%; background: inherit; }
