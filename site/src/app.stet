import icons { Icon }
import ./state/store
import ./views/timeline { Timeline }

view Page() {
  <div class="page">
    <header class="masthead">
      <h1><Icon name={icons.speech}/>"Overlapping Speech Gestures"</h1>
    </header>
    <main class="stack">
      <nav class="words" aria-label="Words">
        for at, word in store.saved.words key at {
          <button
            class="small"
            aria-pressed={at == store.saved.open}
            on.click={store.open_word(at)}
          >
            {word.title}
          </button>
        }
      </nav>
      <div class="desk">
        <section class="panel" aria-label="Timeline">
          <Timeline/>
          <ThresholdField/>
        </section>
      </div>
    </main>
  </div>
}

view ThresholdField() {
  <label>
    "Shortest sound"
    <input
      type="range"
      min="5"
      max="100"
      value={store.threshold}
      on.input={store.set_threshold(value)}
    />
  </label>
}
