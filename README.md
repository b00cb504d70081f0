# Overlapping Speech Gestures

Historical linguists often explain a changed pronunciation as mouth movements slipping out of step.
On this page you lay out a word's movements on a timeline, slide one, and read off the sounds that
result. Slide the nose 45 ms earlier in Old English *þunre*, and the *d* of *thunder* appears.

It's a web page with no server, written in Stet, whose pages are experimental. To start it, run
`stet run` in this folder and open the address that it prints. It opens on nine examples, whose
timings are illustrations and not measurements.

## An example: how *amla* becomes *ambla*

1. Press **New word**, type `amla`, and press **Lay it out**. The timeline gets a bar for each
   movement, and the headline is [amla] → [amla]. The button **Newer** is already chosen.
2. Click the bar in the **Nose** row. Its times appear under the timeline.
3. Beside **Newer** there, change 350 to `310` and press Enter. The nose now shuts 40 ms before the
   lips part, and the headline is [amla] → [ambla].
4. Read the **Stages** panel. It lists [amla] for 0–74%, and then [ambla] for 75–100%, where
   "[b] appears". Press **Play the change** to see that happen, or drag along the ruler or the sounds
   to watch the mouth.

## Terms

- A *gesture* is one movement, such as closing the lips. It belongs to one of six *tracks*: the
  lips, the tongue's tip, back and body, the nose and the voice. A *clip* holds a gesture for some
  of the timeline's 700 ms. The *playhead* marks the moment that the picture of the mouth shows.
- An *arrangement* is a named set of times for a word's clips. A word's arrangements, in order, are
  its *chain*, and each two neighbors make a *change*. A change runs from 0% to 100% in *steps* of
  1%, and a *blend* has the clips where they are at one step.
- The *table* turns gestures into symbols. A *row* fits certain shapes of the lips and tongue, and
  has a *cell* for each setting of the nose and voice.
- A *stretch* is an unbroken time with one symbol, or in one blank cell. A *sound* is a stretch that
  lasts for the *threshold*, which the page calls "Shortest sound". The *strip* under the clips
  shows the sounds, and a *spelling* writes them in order.
- An *event* is something that happens to a sound from one step to the next, such as "[b] appears".
  A *stage* is a run of steps from one event to the next. The *map* draws the whole chain, with a
  *region* that follows each sound.

## The rules

### From gestures to sounds

1. What the mouth does at a moment comes from just the clips at that moment, and it's silent only
   where there are none. On the lips, the tip and the back the tightest gesture wins, but vowels
   blend, so *a* with *u* gives *o*.
2. The same gestures give the same sounds, whatever the order of the clips, and even if one is
   repeated or cut in two.
3. The highest row that fits is always used. If its cell is blank, or no row fits, the sound is
   unknown. Each blank cell is a sound of its own, so adding a row can divide an unknown sound.
   Where no row fits, each combination of gestures is its own.
4. Every stretch that lasts for the threshold is shown, within one sound, and a briefer one is never
   a separate sound. Sounds never overlap, and each begins and ends with at least the threshold of
   unbroken time. Brief stretches inside a sound count toward its length and never divide it, however
   many there are, and those at its edges don't count.
5. A spelling has a length mark on each symbol that lasts 200 ms or more, as in [tː]. It has a plain
   ? for each unknown sound, however long, and a space for each pause.
6. A clip is *covered* while a tighter clip on its track is held, or the row in use has "any" for its
   track. The nose and voice never are, and one vowel doesn't cover another. A clip is *heard* in a
   sound while the mouth makes that sound and the clip isn't covered. It's marked *hidden* just when
   it lasts for the threshold, is heard in no sound and is covered for some of its time. Deleting a
   hidden clip can still change a symbol, by letting a higher row fit.
7. All words share one table and one threshold, which runs from 10 to 100 ms.

### Blends and stages

8. A blended clip's edges go evenly from their older places to their newer, which dashed outlines
   show. They never overshoot or turn back.
9. From one step to the next, a sound is the same if it reads the same and overlaps its old place.
   A sound that goes *is hidden* if a clip that made it becomes hidden. Otherwise it *merges* if a
   neighbor carries on one of its clips other than the voice, and *is lost* if none does. A neighbor
   is a different sound with no sound or pause between. Two like sounds that join also merge.
10. Each step is in just one stage, and has its spelling. A stage begins just where there's an event,
    so two in a row can be spelled alike, and a sound that comes and goes between two steps isn't
    listed. A stage's label over the slider is left out if it doesn't fit whole.
11. Each change has the stages of a word with just its two arrangements, and begins with the sounds
    that the one before ended on. An arrangement between two changes is one step of the slider. It
    reads as 100% of the earlier change, and both stages that meet there are marked. The slider's
    marks are numbered like the arrangements' buttons, and the arrows beside Play go one step.
12. You keep your place in the chain when you open another word or delete an arrangement. If the
    chain is too short for that, you're at its end.

### Words, arrangements and clips

13. New word drafts clips from up to seven of the table's symbols, or none for an empty timeline. A
    drafted sound has just the gestures that its row asks for. If a higher row would take those, it
    gets another that its row ignores, and a symbol that higher rows wholly cover can't be typed.
    The menu beside New word edits a title and note, deletes the word or adds a fresh example.
14. A word has two to six arrangements, and starts with Older and Newer. You can add one where you
    are, and rename or delete the one that you're at, and that alters no other. A name is trimmed,
    has 1 to 20 characters, and is unlike the word's others, though *a* and *A* differ. A letter with
    its accents is one character, however it was typed.
15. An added arrangement pins down your step, rounded to whole milliseconds with halves up, so at an
    arrangement it's a copy. If rounding would change the spelling, it takes the nearest step of the
    same stage where it wouldn't, the later on a tie. If there's no such step, yours is rounded and
    the spelling changes.
16. At any arrangement, drag a clip to slide it, or an end to stretch it. The arrow keys slide it
    too, and stretch it with Shift. It goes as far as there's room for, and sliding keeps its length.
    To leave a clip out of an arrangement, shrink it to nothing.
17. A move never alters an earlier arrangement. It carries into the later ones, up to the first
    where the clip's times differed when the move began. A run of arrow keys is one move, until the
    focus leaves the clip or you go to another arrangement. Typed times and Match previous alter just
    one arrangement.
18. A track's + adds a clip at the playhead, in that arrangement and all later ones. It has no length
    in earlier ones. Deleting a clip or changing its gesture, in the fields under the timeline,
    affects every arrangement.

### Symbols

19. You can type a symbol in a cell, in a correction, or in "Add to the table" for an unknown sound.
    Each trims it and puts it in Unicode's form NFC, so a ready-made õ and an o with a combining tilde
    are one symbol. It's then refused just when it holds ː, ? or a space, has over 8 characters as a
    name's are counted, or is blank, though a cell may be blank. A space is any whitespace, zero-width
    space, word joiner, Korean filler or blank Braille cell. Look-alikes such as a colon, ˑ and ʔ are
    allowed. A cell takes each key as it's typed. If it refuses one, it says why and goes back to its
    last symbol, so typing `t s` leaves t.
20. "Add to the table" gives an unknown sound that symbol, and every known sound keeps its own.
    Filling a blank cell with a symbol that no other cell has changes only how that sound is written.
21. To correct a sound, double-click it, or use the button by the mouth for the sound that the strip
    shows at the playhead. A brief stretch between two sounds has nothing to correct. Opening the
    field pauses the change and cancels any drag. Enter accepts. The field closes with nothing saved
    on Escape or a press outside, or when its word, step or sound is no longer in view. It stays open
    while you scroll or go to another window.
22. A correction moves no clip. It rewrites the cells that the sound is read from, all through its
    region, so the whole sound shows what you typed, and joins a neighbor that has that symbol. Other
    sounds from those cells follow, in every word. Other cells keep their symbols, even the same one,
    and other unknown sounds stay unknown. A correction can join brief stretches into one that
    counts, or the reverse, so it can divide or remove a sound in another word.

### Undo, touch and saved work

23. Undo and Redo have buttons, and the keys Ctrl+Z and Ctrl+Shift+Z, which do the same in a cell.
    In any other text field, those keys reach only its own typing since you last typed in another.
24. A swipe that scrolls the page changes nothing else. So the map, the strip and the sliders wait
    until your finger lifts or goes sideways.
25. Your work is saved in the browser. If there's no room, the page says so at each edit, and keeps
    the edits to save with the next one that fits.
26. A browser's tabs share the work and which word is open, and saved work always wins. When one tab
    saves an edit, the others catch up and empty their Undo, and one that had unsaved edits says that
    they're gone. A tab that slept through the edit refuses its own next one, says so and catches up.
    Adding or renaming an arrangement is refused if another tab edited or moved the word while you
    typed the name. A new title and note go to their word, or failing that to some word, and no word
    or clip is lost.
27. Work from earlier versions of the page still opens. A word from before there were chains keeps
    its title, note and times, as Older and Newer, though that old page can't read it once it's saved
    again. A threshold of 5 to 9 ms is used as 10. Symbols are trimmed and put in NFC, and one that
    would now be refused stays until its cell is edited. Undo can bring it back, and "Add a row for
    the playhead" can copy it.
28. If saved work can't be read, the page opens on the examples with a notice, even if you dismissed
    the same text on an earlier occasion. A tab that's already open keeps its work, and only says
    that some couldn't be read. The next save sets the text aside under `notebook.unread`, then
    `notebook.unread.2` and so on, and the page never deletes those copies. The notice downloads each
    text that you haven't dismissed, and stays in every tab until you dismiss what it offers.

## Known limits

- If another tab edits, moves or deletes a word while you type its new title and note, they can go
  to a different word that has the same old title and note.
- With names in a right-to-left script, a change's arrow points from newer to older.
- Two separate runs of arrow keys on one clip, or two visits to one cell, can be undone as one.
- New word takes the longest symbol that fits, so it can refuse a word that's made of the table's
  symbols. If those include `ts` and `sʰ`, it refuses `at sʰa`.
- If two fingers drag two clips, the first finger moves the second clip, and its own move is lost.
- The open word's tab isn't scrolled into view.
- A long symbol spills over its neighbors in the strip and the map.
- In New word, Redo's keys can repeat earlier typing after a letter button.
- There's no export, and a browser that's killed can lose the last minute of work.

## What is proved

`stet prove --thorough` proves these for every word, table and threshold. The proofs cover the
functions in site/src/rules, and not the page that calls them.

- The sounds, their spelling and the hidden clips follow rules 1 to 6.
- A blend's times, events and stages follow rules 8 to 11, and working them out never crashes or
  hangs. No step is skipped, every listed event is true, and no sound comes or goes without one. A
  sound that moves no further in a step than a clip can, 7 ms, is never mistaken for another.
- Every sound of every step is in a region, and each region follows one sound.
- Adding, renaming and deleting an arrangement follow rules 14 and 15, and the first two alter no
  other word. Moving, retiming and adding a clip follow rules 16 to 18.
- Equivalent texts give one symbol, which is refused or taken whole by rule 19. Rule 20 holds for the
  sounds, their times and the hidden clips.
- A correction alters only the table, shows throughout its sound, and spares the sounds that read
  differently (rule 22).
- A name for a word that has changed is refused, and a new title loses nothing (rule 26). Old words,
  thresholds and symbols open by rule 27. The notice offers the work that the examples replaced, and
  dismissing it covers only what it offered (rule 28).

## What is only tested

`stet test --thorough --scripts` runs the tests, in a simulated browser or Chromium, with touch and
full storage emulated. Only they cover the following.

- The page gives the rules the right word, sound, table and threshold. Its drawing, editing, keys,
  touches, Undo, saving and sharing between tabs work as described. So does finding, keeping and
  downloading unreadable work.
- The standard table, the examples and drafting a word are right. Times, the threshold and
  arrangements are also checked whenever they're typed or read back.
- Names and symbols are trimmed rightly, and every way into the table follows rule 19. The proofs
  depend on that, since they compare symbols byte by byte.
- Events are in the word's order, every lengthening and shortening is listed, a sound that splits is
  then there twice, and the right neighbor is chosen when a sound could merge into several.
- No sound is in two regions, and no region is needlessly broken up.
- Filling a blank cell keeps the map and the events, and a correction spares other cells with the
  same symbol.

## Reading the code

Begin with **site/src/rules/**, which has plain functions and their claims. word.stet defines a
word, and score.stet its gestures at one step. transcript.stet reads the sounds from those, and
stages.stet and events.stet follow them through a blend.

Next read **state/**. store.stet has this tab's notebook, saved_work.stet the browser's, history.stet
what can be undone, and edits.stet every edit. scene.stet works out what's in view. Last, app.stet
lays out the page from **views/**, and **mouth/** draws the side view.

A file's tests are beside it. Tests of the whole page are in files named for their subjects, such as
two_tabs.tests, and share helpers.tests.

The page uses Stet's look, icons, tabs, menus, dialog, floating, toasts, shortcuts, extra/data_table,
extra/undo and extra/sortable's `dragging`. Other parts don't fit:

- `Sortable` doesn't suit a table's rows, range_slider can't slide a whole range, and the timeline
  always fits without panes or zoomable.
- Cells and a clip's times are typed in place and never sorted, so they don't use data_table's grid.
- The arrangements' buttons aren't tabs, since none is chosen partway through a blend.
- A correction's field isn't a dialog or a popover, since it lies on its sound and opens in two ways.
- The notices aren't toasts, since one has to outlast a reload, and the other to go when a save
  works. The storage slot's own notice wouldn't come back once dismissed.
