# Overlapping Speech Gestures

A timeline of lips, tongue, nose and voice that reads off the speech sounds they make. Slide the
nose 45 ms earlier in Old English *þunre*, and the *d* of *thunder* appears.

It's a web page with no server, written in Stet, whose pages are experimental. Serve it with
`stet run`, and check it with `stet prove --thorough` and `stet test --thorough --scripts`.

## Using it

- **Pick a word.** The nine examples' timings illustrate their changes, and aren't measurements.
- **Start your own with New word.** Type its older pronunciation, in up to seven of the table's
  symbols, to draft its clips, or leave that blank for an empty timeline. The menu beside it edits
  a word's title and note, deletes the word, or adds a fresh example.
- **Give it a history.** A word has two to six named arrangements, in order, and starts with Older
  and Newer. Add one to copy the arrangement that you're at, or to pin down the step of a blend that
  you're at. You can rename or delete the one that you're at.
- **Drag a clip** to slide it, or an end to stretch it, at any arrangement. The arrow keys slide it
  too, and stretch it with Shift. It also moves in the arrangements that follow, up to the first
  where its times differed when the move began. Typed times and Match previous change just one.
- **Add a clip** at the playhead with a track's +. It's in that arrangement and all later ones, and
  in earlier ones it has no length.
- **Delete a clip, or change its gesture,** in the fields under the timeline once you've chosen it.
  Unlike a move, either of those affects every arrangement, including the earlier ones.
- **Scrub** along the ruler or the sounds to watch the mouth.
- **Blend** through the chain to find the stages at which sounds appear, merge or are hidden. Each
  two neighboring arrangements make a *change*, which runs from 0% to 100% and has its own stages.
  The arrows beside Play go 1% at a time, and the slider's marks are numbered like the buttons.
  Dashed outlines are a clip's places at the two ends of the change in view.
- **Correct a symbol** by double-clicking its sound, or with the button by the mouth for the sound at
  the playhead. Enter accepts, and Escape cancels. This rewrites the table's cells that the sound is
  read from, so no clip moves, and any other sound from those cells follows, in every word.
- **Edit the table** of symbols. The highest row that fits the mouth is the one that's used.

On a touch screen, a swipe that scrolls the page changes nothing else. So the map, the strip and the
sliders wait until your finger lifts or goes sideways.

Edits can be undone, with the buttons or with Ctrl+Z and Ctrl+Shift+Z, which do the same in a cell of
the table. In any other text field, those keys only undo and redo that field's own typing, back to
when you last typed in another.

Your work is saved in the browser. All of a browser's tabs share it, and an
edit in one empties the others' Undo. A tab that has slept through such an edit refuses its own next
one, says so and catches up.

If there's no room to save, the page says so at each edit. The tab keeps those edits, and saves them
with its next one once there's room. But saved work wins: if another tab saves an edit first, this
one catches up, empties its Undo, and says that its unsaved edits are gone.

If the saved work can't be read, the page opens on the examples with a notice, which has a button
that downloads what was saved. The notice stays, in every tab, until you dismiss it.

## The rules that it keeps

These are proved, for every word, table and threshold, in site/src/rules. The *threshold* is the
page's "Shortest sound", a *stretch* is an unbroken time with one symbol, and a *step* is 1% of a
change. The next section defines *covered*, *heard*, *merges*, *lost* and *the same sound*.

Two limits apply to all of them:

- **The proofs cover the rules, and not the page that calls them.** It's only tested that the page
  gives them the right word, sound, table and threshold. So is all that it draws, edits, undoes,
  saves and shares between tabs, and what keys and touches do. So are the standard table, the
  examples and drafting a word.
  Times, the threshold and a word's arrangements are checked when they're typed or read back.
- **The proofs compare symbols byte by byte.** So each is put in one form as it's typed or read
  back. It's only tested that every way into the table does that.

**From gestures to a symbol**

- **The same gestures give the same sounds,** whatever the order of the clips, and even if one is
  repeated or cut in two (sameness.stet).
- **What the mouth does at a moment comes from just the clips at that moment.** On the lips, the tip
  and the back the tightest wins, and vowels blend. It's silent only where there's no clip
  (gestures.stet, score.stet).
- **A combination that's missing from the table is unknown.** The highest row that fits the lips and
  tongue is always used, and the nose and voice choose the column. If that cell is blank, or no row
  fits, the sound is unknown (symbols.stet).
- **Naming an unknown sound gives it that symbol,** and every known sound keeps its own
  (symbols.stet).
- **Staying in a blank cell for at least the threshold gives one unknown sound,** for all of that
  time. Two different blank cells are never taken for one sound (blank_cells.stet).
- **Filling a blank cell with a symbol that no other cell has changes only how that sound is
  written.** There are as many sounds, at the same times, and the same clips are hidden
  (blank_cells.stet). That the map and the listed changes agree too is only tested.

**Typing a symbol**

- **Two ways of typing a symbol give the same symbol,** if Unicode counts them as canonically
  equivalent, as it does a ready-made õ and an o with a combining tilde (typing.stet).
- **A typed symbol never holds ː, ? or a space,** which are the page's own length mark, unknown sound
  and pause. It's refused just when, once trimmed, it holds one of those, is blank or has over 8
  characters, though a cell may be blank. Otherwise it's taken whole (typing.stet). How it's
  trimmed is only tested, and so is that a cell and "Add to the table" go by this rule.

**Correcting a symbol**

- **The whole of the sound that you chose then shows what you typed,** as one sound, at that step
  and all through its region of the map. Only the table changes, so no clip moves. What you type is
  refused just when the rule above refuses it (correcting.stet).
- **A sound that had a different symbol keeps it,** in every word, and a different unknown sound
  stays unknown (corrected_sounds.stet). That other cells with the same symbol are left alone is only tested.

  A correction can still change how many sounds a word has, since it can make two brief stretches
  into one that counts, or the reverse. So in another word an [aː] can be divided, or an [h] that
  was read from two cells can disappear.

**Sounds**

- **A stretch shorter than the threshold is never a separate sound.** Each sound begins and ends
  with at least the threshold of unbroken time, and a brief interruption never makes two sounds of
  one (transcript.stet).
- **Every stretch that lasts for the threshold is shown,** all within one sound. Sounds are in order
  and never overlap (transcript.stet, timing.stet).
- **A spelling is the word's sounds in order,** with a length mark on each symbol that lasts 200 ms
  or more, a ? for each unknown sound and a space for each pause (transcript.stet).
- **A clip is marked hidden just when it lasts as long as the threshold, is heard in no sound, and
  is covered for some of its time** (hearing.stet). So the nose and the voice are never hidden. A
  long enough clip that's wholly under a tighter one on its track always is. A clip isn't hidden if
  the row in use asks for it while the mouth holds still for the threshold (masking.stet).
- **A sound is only listed as hidden if a clip that made it is marked hidden** (masking.stet).

**The blend**

- **A blended clip's edges go evenly** from their older places to their newer, and never overshoot
  or turn back (word.stet).
- **Each step from 0% to 100% is in just one stage,** and has that stage's spelling. The stages are
  in order, and a new one begins just where there's a change to list (stages.stet).
- **The listed changes are true, and leave out no sound that comes or goes from one step to the
  next** (events.stet, faithful.stet). A sound that comes and goes again between two steps isn't
  seen. Four things are only tested: that the changes are in the word's order, that every change of
  length is listed, that a sound which splits is then there twice, and which neighbor a sound merges
  into if several would do.
- **A sound that moves is never mistaken for another,** if its edges move at most 7 ms in a step,
  which is as far as a clip can go (events.stet).
- **Every sound of every step is in a region of the map,** and each region follows one sound
  (lineages.stet). It's only tested that no sound is in two, and that none is needlessly broken up.
- **Working out the steps and the changes never crashes or hangs** (stages.stet, events.stet).

**The chain**

- **Each change has the same stages as a word with just its two arrangements,** and begins with the
  sounds that the one before ended on. The chain skips no step of any change (chain.stet).
- **Adding, renaming or deleting an arrangement alters no other.** An added one is a copy, or else
  the blend rounded to whole milliseconds, halves up. You're refused just when there would be over
  six or under two, or the name is blank, too long or taken (arranging.stet). How a name is trimmed
  is only tested.
- **An arrangement that's added partway has the spelling of the step that you chose,** if any step
  of that stage keeps that spelling when rounded. It's taken from the nearest such step, the later
  one on a tie. If there's none, your own step is rounded and the spelling changes (arranging.stet).
- **A clip or its edge moves as far as it's asked to,** if there's room, and sliding a clip keeps its
  length (word.stet).
- **Moving a clip never alters an earlier arrangement.** It moves in the later ones too, up to the
  first where its times differ. Typed times change just one, and a new clip has no length in the
  earlier ones (word.stet). That a run of arrow keys counts as one move is only tested.

**Your saved work**

- **A word that was saved before there were chains keeps its title, its note and its clips' times,**
  as Older and Newer (word.stet).
- **Opening saved work only trims its symbols and puts them in one form.** It opens even if it holds
  one that would now be refused (notebook.stet).
- **Adding or renaming an arrangement changes no other word,** and is refused if the word is no
  longer as it was when you began (notebook.stet).
- **A new title and note are always given to some word, and that loses no word or clip.** They go to
  the word that you were describing, unless another tab has edited, moved or deleted it meanwhile.
  Then they can go to a different word that has the same old title and note (notebook.stet).
- **A saved threshold under 10 ms is used as 10,** and any other as it is (notebook.stet).
- **When saved work becomes unreadable and the examples take its place, the notice offers it,** even
  if you dismissed the same text on an earlier occasion. Dismiss covers only the work that was on
  offer (notice.stet). Finding that work, keeping the notice and the download are only tested.

## Choices that the brief left open

- The timeline is 700 ms long. A sound of 200 ms or more gets a length mark, as in [tː].
  An unknown sound takes none, however long it lasts. A brief interruption inside a sound counts
  toward its length, and a brief stretch at its edge doesn't.
- A run of brief stretches doesn't part two like sounds, however long it is. At a threshold of
  100 ms, an *a* with three closures of 90 ms in a row is one [aː].
- A cell that holds only spaces, of any kind, is blank.
- On one track the tighter gesture wins, but vowels blend, so *a* with *u* gives *o*.
- A stretch is an unbroken time with one symbol, or in one blank cell (the same row and column).
  Two blank cells are two sounds, so adding a row can divide an unknown sound.
- Where no row fits at all, each different combination is its own stretch.
- A clip is *covered* while a tighter clip on its track is held, or the row in use has "any" for its
  track. The nose and the voice never are, and one vowel doesn't cover another. A clip is *heard* in
  a sound while the mouth makes that sound and the clip isn't covered. Deleting a hidden clip can
  still change a symbol, by letting a higher row fit.
- A sound that goes *is hidden* if a clip that made it becomes hidden. Otherwise it *merges* if a
  neighbor carries one of its clips on, and *is lost* if neither does. The voice doesn't count here.
  A *neighbor* is a different sound, with no other sound or pause between. Two like sounds that
  join into one also merge.
- From one step to the next, a sound is *the same* if it reads the same and overlaps its old place.
- A blend has steps of 1%, so a stage that falls wholly between two steps isn't listed.
- Two stages in a row can be spelled alike, as when one unknown sound takes the place of another.
- A run of arrow keys counts as one drag, until the focus leaves the clip or you go to another
  arrangement. To leave a clip out of an arrangement, shrink it to nothing.
- An arrangement's name is trimmed, has 1 to 20 characters, and is unlike the word's others. A letter
  with its accents is one character, however it was typed. Case counts, so *a* and *A* differ.
- An arrangement between two changes is one step of the slider, which reads as 100% of the change
  that led to it. Both stages that meet there are marked.
- An arrangement that's added partway through a blend is rounded to whole milliseconds, halves up.
  If that would change its spelling, it's taken from the nearest step of the same stage where it
  doesn't, the later one on a tie. **A stage may have no such step,** as when a sound only just
  reaches the threshold all through it. Then the step that you chose is rounded, and the spelling
  changes.
- You keep your place in the chain when you open another word, or delete an arrangement. If the
  chain is too short for that, you're at its end.
- If another tab edits or moves a word while you're naming one of its arrangements, that's refused.
- A symbol's characters are counted as a name's are, and it's kept in Unicode's form NFC. A *space*
  in it is any whitespace, a zero-width space or word joiner, a Korean filler or a blank Braille
  cell. Characters that only resemble ː or ?, such as a colon, ˑ and ʔ, are allowed.
- A cell takes each key as it's typed. If it refuses one, it says why and goes back to its last
  accepted symbol, so typing `t s` leaves t.
- Saved symbols are trimmed and put in NFC as they're read. One that would now be refused stays
  until its cell is edited, and Undo or "Add a row for the playhead" can bring it back or copy it.
- A correction covers the sound's whole region of the map, so it also rewrites a cell that the sound
  only uses at another step. Other cells that have the same symbol keep it. A sound that's given its
  neighbor's symbol joins that neighbor, as it would if you edited the table.
- The sound at the playhead is the one that the strip shows there. So a brief interruption counts as
  the sound around it, and a brief stretch between two sounds has nothing to correct.
- Opening a correction's field pauses the change, and cancels any drag. The field closes, with
  nothing saved, if you press outside it, or if its word, its step or its sound stops being the one
  in view. It stays open while you scroll, or fetch a symbol from another window.
- A stage's label over the slider is left out if it doesn't fit whole.
- A word that was saved before there were chains opens with Older and Newer. After the next save, a
  copy of the page from before then can't read the notebook, and treats it as unreadable work.
- A drafted sound has just the gestures that its row asks for. If a higher row would take those, it
  gets another that the row ignores. A symbol that higher rows wholly cover can't be typed.
- All the words share one table and one threshold, which runs from 10 to 100 ms. A notebook that
  was saved with 5 to 9 ms opens at 10.
- Tabs share which word is open, so two words can't be compared side by side.
- A browser that's killed can lose the last minute of work.
- Unreadable work stays where it is until the next save, which sets it aside under the key
  `notebook.unread`, or `notebook.unread.2` and so on. The page never deletes those copies. The
  notice downloads each one that hasn't been dismissed, including any from before there was a notice.
- A tab that's open when the saved work becomes unreadable keeps the work that it has, and its
  notice only says that some saved work couldn't be read.

## Known limits

- If another tab edits a word while you're typing its new title and note, they can go to a different
  word that has the same old title and note.
- With names in a right-to-left script, a change's arrow points from newer to older.
- Two separate runs of arrow keys on one clip, or two visits to one cell, are undone as one if no
  other edit comes between them.
- New word always takes the longest symbol that fits, so it can refuse a word that's made of the
  table's symbols. If those include `ts` and `sʰ`, it refuses `at sʰa`.
- If two fingers drag two clips, the first finger moves the second clip, and its own move is lost.
- The open word's tab isn't scrolled into view.
- A long symbol spills over its neighbors in the strip and the map.
- In New word, Redo's keys can repeat earlier typing after a letter button.
- There's no way to export your work.

## Stet's parts

It uses the look, icons, tabs, menus, dialog, floating, toasts, shortcuts, extra/data_table,
extra/undo and extra/sortable's `dragging`.
It leaves out `Sortable`, which doesn't suit a table's rows, and
data_table's grid, since cells here take effect as they're typed. It also leaves out range_slider,
which can't slide a whole range, and panes and zoomable, since the timeline always fits.
The arrangements' buttons aren't tabs, since none is chosen partway through a blend. A clip's times
are a form and not a data table, since they too are typed in place and are never sorted.
A correction's field is a floating panel and not a dialog or a popover, since it lies on its sound
and has two ways to open.
The notice of unreadable work is the look's alert and not a toast, since it has to outlast a reload.
The notice of a failed save is an alert too, since it has to go when a save works, and the storage
slot's own notice doesn't come back once it's dismissed.
