# Overlapping Speech Gestures

A timeline of lips, tongue, nose and voice that reads off the speech sounds they make. Slide the
nose 45 ms earlier in Old English *þunre*, and the *d* of *thunder* appears.

It's a web page with no server, written in Stet, whose pages are experimental. Serve it with
`stet run`, and check it with `stet prove --thorough` and `stet test --thorough --scripts`.

## Using it

- **Pick a word.** The eight examples' timings illustrate their changes, and aren't measurements.
- **Start your own with New word.** Type its older pronunciation, in up to seven of the table's
  symbols, to draft its clips, or leave that blank for an empty timeline. The menu beside it edits
  a word's title and note, deletes the word, or adds a fresh example.
- **Drag a clip** to slide it, or an end to stretch it, in the Older or the Newer arrangement. The
  arrow keys slide it too, and stretch it with Shift. A track's + adds a clip at the playhead.
- **Scrub** along the ruler or the sounds to watch the mouth.
- **Blend** from Older to Newer to find the stages at which sounds appear, merge or are hidden.
- **Edit the table** of symbols. The highest row that fits the mouth is the one that's used.

Your work is saved in the browser, and edits can be undone.

## The rules that it keeps

These are proved, for every arrangement, table and threshold, in site/src/rules.

- **The same gestures give the same sounds,** whatever the order of the clips, and even if one is
  repeated or cut in two (sameness.stet).
- **A stretch shorter than the threshold is never a separate sound.** Each sound is held unbroken
  for at least the threshold, a brief interruption never makes two sounds of one, and no stretch
  that's long enough is left out (stretches.stet, transcript.stet).
- **A combination that's missing from the table is unknown.** A symbol always comes from the highest
  row that fits, and no row or a blank cell gives unknown (symbols.stet). Whether a row fits, and
  which column applies, are only tested.
- **A blank cell that's held for at least the threshold is shown as unknown,** as one sound for all
  of that time. Two different blank cells never read as the same sound (blank_cells.stet). As
  above, which cell the mouth is in is only tested.
- **Filling a blank cell with a symbol that no other cell has changes only how that sound is
  written.** There are as many sounds, at the same times, and the same clips are hidden
  (blank_cells.stet). That the map and the described changes agree too is only tested.
- **Stages cover every step once,** in order, and each is spelled differently from the one before
  (stages.stet). Working out each step's spelling is only tested.
- **A blended clip** starts at its older place and ends at its newer, and sliding a clip keeps its
  length (word.stet).

Everything else is only tested: how overlapping gestures combine, which are hidden, how a change is
described, and all that the page draws, edits and saves.

## Choices that the brief left open

- The timeline is 700 ms long. A sound of 200 ms or more gets a length mark, as in [tː].
  An unknown sound takes none, however long it lasts.
- On one track the tighter gesture wins, but vowels blend, so *a* with *u* gives *o*.
- A stretch is an unbroken time with one symbol, or in one blank cell (the same row and column).
  Two blank cells are two sounds, so adding a row can divide an unknown sound.
- Where no row fits at all, each different combination is its own stretch.
- A gesture is *hidden* if it lasts as long as the threshold but is heard in no sound. A sound
  *merges* if a neighbor carries its gestures on.
- A blend has steps of 1%, so a stage that falls wholly between two steps isn't listed. Stages
  go by spelling, so none begins where one unknown sound just takes the place of another.
- A clip that's the same in both arrangements moves in both when it's dragged in the older one.
  Typed times change just one. To leave a clip out of an arrangement, shrink it to nothing.
- All the words share one table and one threshold.

## Stet's parts

It uses the look, icons, tabs, menus, dialog, toasts, shortcuts, extra/data_table, extra/undo and
extra/sortable's `dragging`. It leaves out `Sortable`, which doesn't suit a table's rows, and
data_table's grid, since cells here take effect as they're typed. It also leaves out range_slider,
which can't slide a whole range, and panes and zoomable, since the timeline always fits.
