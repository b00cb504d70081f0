# Reviews

## 2027-01-09, of commit 6a8359c

**What I tried,** all on the page in Chromium. For 80 random words, of up to 17 clips and five
arrangements, half of them with a shuffled and shortened table, I compared the stages, the sounds'
lengths and an added arrangement with a model written separately, and then corrected a sound and
undid both edits. They all agreed. I also tried odd symbols, names, times and drafts, a typed time
followed by a click or a tap, deleting every word and undoing that, two tabs, full storage and a
phone's width. With six arrangements, moving the threshold takes about 0.2 s at 20 clips, 0.5 s at
40 and 1.7 s at 100, in the test build. I didn't try other browsers, or killing one.

### Bugs, worst first

Each starts from the page as it first opens.

1. **A tab whose save has failed erases what another tab saves afterward.**
   - Input: open two tabs, and choose *bon*. Fill the site's localStorage to within 150 characters
     of its limit. In the first tab, lay out the new word `amla`, which it says couldn't be saved.
     In the second, give *bon* the title `mine` and the note `My note`, which are saved. In the
     first, press Undo.
   - Right: the title and note survive. README.md says that an edit in one tab empties the others'
     Undo, and that a tab which has missed an edit refuses its own next one and catches up.
   - Seen: the first tab never shows `mine`, and keeps its Undo. Pressing it puts *bon*'s old title
     and note back in both tabs. Nothing is said, the second tab's Undo is emptied, and no copy is
     kept. Once there's room again, an ordinary edit does the same: moving the threshold in the first
     tab erased a whole word that the second had added.

2. **A new title and note can go onto a different word, and replace its own.**
   - Input: add a fresh example of *thunder*, which is the tenth word. Choose "Edit title and note",
     and type `copy` and `mine`. In another tab, slide that copy's nose with the left arrow. Go back
     and Save.
   - Right: the tenth word gets the title and note, since they were written for it and it's still
     there. That's what happens when no other word has its title and note.
   - Seen: the first word, the original *thunder*, becomes `copy`, loses its note and is opened. The
     tenth is still `thunder`. Nothing is said. It also happens with two words drafted from `amla`,
     and with two that are `untitled` and have different clips.

3. **One symbol, typed in two ways, makes two sounds and false stages.**
   - Input: in *bon* at 40%, correct the [o] to õ, typed as o and a combining tilde (U+006F U+0303),
     which is how IPA keyboards type it.
   - Right: what a ready-made õ (U+00F5) gives, which is b õ n, with the stages [bõn] 0–62% and [bõ]
     63–100%. The two are the same text in Unicode, and README.md says that a sound that's given its
     neighbor's symbol joins it. Names and drafts already take them as the same.
   - Seen: b õ õ n, and four stages, among them [bõõn] with "[õ] appears", and [bõ] with "[õ] merges
     into [õ]". Typing it in the table (row 22, Voiced) does the same, and nothing on the page shows
     how the two cells differ.

4. **With names in a right-to-left script, a change's arrow points from newer to older.**
   - Input: rename Older to `فصحى` and Newer to `عامية`, and go to 80%.
   - Right: the arrow points at `عامية`, as the change does, and "80%" is in one piece.
   - Seen: beside Play, under the map and over the stages, the names swap sides and the arrow
     doesn't turn, so it points at `فصحى`. The "80" and the "%" are at opposite ends of the line.

5. **Two separate runs of arrow keys are undone as one.**
   - Input: in *thunder*, press the left arrow twice on the nose (255–355). Click Older, then Newer.
     Press it twice more on the nose (245–345), and Undo.
   - Right: 255–355. README.md says that a run counts as one drag only until the focus leaves the
     clip or you go to another arrangement, and each drag is one step to undo.
   - Seen: 265–365, with nothing more to undo, even with ten minutes between the runs. Two visits to
     one cell of the table are joined in the same way.

6. **New word can refuse a word that's made of the table's symbols.**
   - Input: correct *thunder*'s [θ] to `ts`, and type `sʰ` in row 7, Voiceless. Start the new word
     `at sʰa`.
   - Right: a draft of a, t, sʰ and a, which are all in the table.
   - Seen: "The table has no symbol at the start of “ʰa”."

### For the owner to decide

- **Should a correction be able to remove or divide a sound in another word, unannounced?** Draft
  `ia`, end its voice at 330 and add another at 370–470, which gives [iha]. Then draft `aha`, and
  correct its [h] to ç. The first word is now [ia], since its [h] was 20 ms from each of two cells.
  Likewise, an [aː] that's interrupted by 20 ms of d and then 20 ms of n becomes [ana] when
  *thunder*'s [d] is corrected to n.
- **Should the page say so when an added arrangement can't keep its spelling?** README.md gives this
  limit, but one ordinary edit reaches it. In *impar*, put the low vowel at 435–655 in Newer, choose
  the stage [impar] at 73%, and add an arrangement. It's [inmpar], with no warning.
- **Should a sound that falls between two steps be listed?** README.md says that it isn't. With only
  a closed tip at 300–331, and a nose that goes from 0–31 to 660–691, no stage has the [n̥] that
  they make as they pass. If the nose goes to 600–631, one does.
- **Should the table and "Add to the table" take the same symbols as a correction?** They cut a
  pasted ⁿd̪̤͡z̪̤ʷʱ short without a word, though it has five characters and a correction takes it whole.
  A cell also keeps a no-break space after its symbol, so *bon* can read [bo n], as if with a pause.

## 2027-01-09, a second review, of commit b7ae8f1

**What I tried,** all on the built page in Chromium, with real key, mouse and emulated touch events.
I looked where the first review didn't: Ctrl+Z from each kind of control, swipes and two fingers,
double-clicks and held keys, the mouth's picture, blocked storage, unreadable work in full storage,
going Back to the page, and killing the browser. I also reloaded after odd symbols (a NUL, half a
surrogate pair, a byte order mark), and tried 1,500 words, where an arrow key takes about 60 ms.
About 1,000 random actions in one or two tabs, some in the middle of a drag, raised no error. After
each run the tabs agreed and a reload changed nothing, and in one tab, undoing and redoing it all
gave the same notebooks. I found no wrong transcription. I didn't try other browsers or a real phone.
The code hasn't changed since the first review, and I didn't retry its bugs.

### Bugs, worst first

Each starts from the page as it first opens. The numbers go on from the first review's.

7. **Ctrl+Z in a text field can put a symbol in a row of the table that never had it.**
   - Input: in row 5 (f, v, ɱ), erase the ɱ with Backspace. Delete row 5. Click any other cell, such
     as row 1, Voiced, and press Ctrl+Z.
   - Right: the deleted row comes back, as it does with the Undo button, or else nothing happens.
     Undoing should never make a table that there never was.
   - Seen: the row stays deleted, and the θ and ð row gets ɱ as its Nasal. That's saved as a new
     edit, for every word. Doing the same with row 12's h makes the next row's h into `hh`. It also
     happens after a row is moved: type n in row 6, Nasal, erase it, lower the row, click a cell and
     press Ctrl+Z, and the s and z row gets the n. The Undo button takes it back, if it's noticed.

8. **Ctrl+Z in a correction or a time takes back an older edit of the table, out of sight, and what's
   typed next goes into that cell.**
   - Input: in a window 800 px high, type d̪ over row 2, Voiced. Open *otto*, and slide its tongue tip
     with the left arrow. Double-click the first [o], and press Ctrl+Z. Type ɔ, and press Enter.
   - Right: Ctrl+Z does nothing, or undoes the slide, which was the last edit. The d̪ stays, and ɔ can
     only go to the [o], whose field is open.
   - Seen: the slide stays, and the d̪ goes back to d. The field stays open, but the focus is now in
     that cell, which is far below the window, and the page doesn't scroll. So the ɔ replaces the d.
     *otto* looks unchanged, and *thunder* is saved as [θunɔre]. One Ctrl+Z too many in a clip's
     "Newer end" loses the d̪ in the same way.

9. **On a phone, scrolling the page moves the playhead and the blend, so the next command acts on
   another sound.**
   - Input: at 390 × 800, with the playhead on *thunder*'s [d], scroll down toward the table with a
     straight upward swipe that starts on the map, over the [u]. Tap "Add a row for the playhead".
   - Right: the page only scrolls, and the row is for the [d]. The map fills most of the page's
     width, and lies between the timeline and that button.
   - Seen: the page scrolls, and also goes from 100% and 388 ms to 29% and 175 ms. The row that's
     saved is for [u]. A swipe that starts on the Sounds strip, over the [e], likewise makes "Correct
     the symbol" open on [e]. One that starts on "Shortest sound" saved 85 ms, which gives [θure].

10. **A second finger's clip is moved by the first finger, and the first clip's move is lost.**
    - Input: on a touch screen 820 px wide, in *thunder*, drag the nose 50 ms earlier and keep holding
      it. With another finger, drag the closed tongue tip 50 ms later. Let the first finger shift by
      a pixel, and lift both.
    - Right: the nose is at 215–315, and the tip is at 340–460, or still at 290–410 if a second
      finger is ignored.
    - Seen: the nose is back at 265–365, and the tip is at 240–360, which is the opposite way to its
      drag. That's saved, and Newer reads [θunəre].

11. **The open word's tab isn't brought into view.**
    - Input: at 390 × 800, lay out the new word `amla`. Then reload.
    - Right: its tab shows, since that's the only place where the open word's title is given.
    - Seen: both times the row shows *thunder*, *impar*, *bon* and part of *empty*, with none marked.
      At 1300 px it happened from the 23rd word on.

### For the owner to decide

- **Should deleting a clip, or changing its gesture, rewrite the earlier arrangements?** Adding and
  moving one never do. In *cambra* at Catalan, delete the nose, and Latin becomes [kabera]. In *otto*
  at Newer, change the tip to grooved, and Older becomes [okso]. Deleting also works partway through
  a blend, where moving is refused. README.md describes neither command.
- **Should "Your changes couldn't be saved" come back?** With storage full, dismiss it once, and then
  lay out another word and edit it. Neither can be saved, and nothing on the page says so.
- **Should a double-click count twice?** On an arrangement's Delete it takes two from a chain of four,
  and on a row's it takes two rows. Each needs its own Undo. On a correction's Accept for
  *thunder*'s [d], it opens a new correction on the [r].
- **Should New word take the page's own spellings?** It refuses `otːo`, which is how the page spells
  *otto*, and also the IPA's ɡ (U+0261), since the table has a plain g.
- **Should there be a way to keep a copy of the work?** README.md says that a killed browser can lose
  the last minute. A word that was laid out about a second before the kill was gone, and one from
  eight seconds before was kept. The page only offers a download once the work is unreadable.
