@import "stet/look";

@palette { color: #a8432f; gray: warm; buttons: ink }

:root {
  --font-phonetic: "Charis SIL", "Gentium Plus", "Doulos SIL", "Noto Serif", Cambria, "Times New Roman", serif;
  --font-heading: var(--font-phonetic);
  --heading-width: 7.25rem;
}

:root, body { background: light-dark(#f7f3ec, #171412); }

.ipa { font-family: var(--font-phonetic); font-variant-ligatures: none; }

/* Each track has one color, which its clips, its organ and its sounds all share. */
.track-lips { --track: #e0527a; }
.track-tip { --track: #ee7d33; }
.track-back { --track: #9a6bd6; }
.track-body { --track: #d4ab26; }
.track-nose { --track: #1fa894; }
.track-voice { --track: #4688e0; }

/* A sound's color deepens with voice, and again with nasality. */
.airflow-voiceless { --strength: 20%; }
.airflow-voiceless_nasal { --strength: 32%; }
.airflow-voiced { --strength: 44%; }
.airflow-nasal { --strength: 68%; }

[class*="track-"] {
  --track-ink: color-mix(in oklab, var(--track) 58%, var(--foreground));
  --sound: color-mix(in oklab, var(--track) var(--strength, 44%), var(--card));
}
.unknown { --track: #8a8580; --strength: 44%; }

.page { max-width: 84rem; margin: auto; padding: 0 1.5rem 3rem; }

.masthead { display: flex; flex-wrap: wrap; align-items: center; justify-content: space-between; gap: 0.25rem 1rem; padding: 0.7rem 0; }
.masthead h1 { display: flex; align-items: center; gap: 0.5rem; font-size: 1.3rem; }
.masthead h1 svg { color: var(--primary-text); }

[role="tabpanel"] { margin: 0; padding: 0; }

.desk { display: grid; grid-template-columns: minmax(0, 1fr) minmax(18rem, 30%); gap: 1rem; }

.panel {
  display: flex;
  flex-direction: column;
  gap: 0.75rem;
  min-width: 0;
  padding: 1rem;
  border: 1px solid var(--border);
  border-radius: 14px;
  background: var(--card);
}
.panel h2 { margin: 0; font-family: var(--font-heading); font-size: 1.35rem; }
.hint { color: var(--muted-foreground); font-size: 0.85rem; }

@media (max-width: 60rem) {
  .desk { grid-template-columns: minmax(0, 1fr); }
}

@media (max-width: 40rem) {
  :root { --heading-width: 4.75rem; }
  .page { padding-inline: 0.6rem; }
  .panel { padding: 0.7rem; }
}
