svg {
  width: 100%;
  max-width: 26rem;
  margin-inline: auto;
  stroke-linecap: round;
  stroke-linejoin: round;
  mask: linear-gradient(to left, transparent, black 12%), linear-gradient(transparent, black 6% 96%, transparent);
  mask-composite: intersect;
}

.airway { fill: light-dark(#fffaf5, #1a1614); }
.flesh { fill: light-dark(#ecdfd1, #443a34); stroke: light-dark(#a8927f, #8b7a6d); stroke-width: 1.5; }
.tooth { fill: #fffdf8; stroke: #a8927f; stroke-width: 1.5; }
.organ { fill: color-mix(in oklab, var(--track) 55%, var(--card)); stroke: var(--track-ink); stroke-width: 1.5; }
.buzz { fill: none; stroke: var(--track); stroke-width: 2; }

.arrow { fill: #4688e0; }
.breath { fill: none; stroke: #4688e0; stroke-width: 2.5; stroke-dasharray: 1 7; marker-end: url(#arrow); }

text { fill: var(--foreground); font-size: 13px; font-style: italic; opacity: 0.7; text-anchor: middle; }
