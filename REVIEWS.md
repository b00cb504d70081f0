# Reviews

## 2027-01-09, of commit 6a8359c

**What I tried,** all on the page in Chromium. For 80 random words, of up to 17 clips and five
arrangements, half of them with a shuffled and shortened table, I compared the stages, the sounds'
lengths and an added arrangement with a model written separately, and then corrected a sound and
undid both edits. They all agreed. I also tried odd symbols, names, times and drafts, a typed time
followed by a click or a tap, deleting every word and undoing that, two tabs, full storage and a
phone's width. With six arrangements, moving the threshold takes about 0.2 s at 20 clips, 0.5 s at
40 and 1.7 s at 100, in the test build. I didn't try other browsers, or killing one.

### Bugs, worst first

Each starts from the page as it first opens.

1. **A tab whose save has failed erases what another tab saves afterward.**
   - Input: open two tabs, and choose *bon*. Fill the site's localStorage to within 150 characters
     of its limit. In the first tab, lay out the new word `amla`, which it says couldn't be saved.
     In the second, give *bon* the title `mine` and the note `My note`, which are saved. In the
     first, press Undo.
   - Right: the title and note survive. README.md says that an edit in one tab empties the others'
     Undo, and that a tab which has missed an edit refuses its own next one and catches up.
   - Seen: the first tab never shows `mine`, and keeps its Undo. Pressing it puts *bon*'s old title
     and note back in both tabs. Nothing is said, the second tab's Undo is emptied, and no copy is
     kept. Once there's room again, an ordinary edit does the same: moving the threshold in the first
     tab erased a whole word that the second had added.

2. **A new title and note can go onto a different word, and replace its own.**
   - Input: add a fresh example of *thunder*, which is the tenth word. Choose "Edit title and note",
     and type `copy` and `mine`. In another tab, slide that copy's nose with the left arrow. Go back
     and Save.
   - Right: the tenth word gets the title and note, since they were written for it and it's still
     there. That's what happens when no other word has its title and note.
   - Seen: the first word, the original *thunder*, becomes `copy`, loses its note and is opened. The
     tenth is still `thunder`. Nothing is said. It also happens with two words drafted from `amla`,
     and with two that are `untitled` and have different clips.

3. **One symbol, typed in two ways, makes two sounds and false stages.**
   - Input: in *bon* at 40%, correct the [o] to õ, typed as o and a combining tilde (U+006F U+0303),
     which is how IPA keyboards type it.
   - Right: what a ready-made õ (U+00F5) gives, which is b õ n, with the stages [bõn] 0–62% and [bõ]
     63–100%. The two are the same text in Unicode, and README.md says that a sound that's given its
     neighbor's symbol joins it. Names and drafts already take them as the same.
   - Seen: b õ õ n, and four stages, among them [bõõn] with "[õ] appears", and [bõ] with "[õ] merges
     into [õ]". Typing it in the table (row 22, Voiced) does the same, and nothing on the page shows
     how the two cells differ.

4. **With names in a right-to-left script, a change's arrow points from newer to older.**
   - Input: rename Older to `فصحى` and Newer to `عامية`, and go to 80%.
   - Right: the arrow points at `عامية`, as the change does, and "80%" is in one piece.
   - Seen: beside Play, under the map and over the stages, the names swap sides and the arrow
     doesn't turn, so it points at `فصحى`. The "80" and the "%" are at opposite ends of the line.

5. **Two separate runs of arrow keys are undone as one.**
   - Input: in *thunder*, press the left arrow twice on the nose (255–355). Click Older, then Newer.
     Press it twice more on the nose (245–345), and Undo.
   - Right: 255–355. README.md says that a run counts as one drag only until the focus leaves the
     clip or you go to another arrangement, and each drag is one step to undo.
   - Seen: 265–365, with nothing more to undo, even with ten minutes between the runs. Two visits to
     one cell of the table are joined in the same way.

6. **New word can refuse a word that's made of the table's symbols.**
   - Input: correct *thunder*'s [θ] to `ts`, and type `sʰ` in row 7, Voiceless. Start the new word
     `at sʰa`.
   - Right: a draft of a, t, sʰ and a, which are all in the table.
   - Seen: "The table has no symbol at the start of “ʰa”."

### For the owner to decide

- **Should a correction be able to remove or divide a sound in another word, unannounced?** Draft
  `ia`, end its voice at 330 and add another at 370–470, which gives [iha]. Then draft `aha`, and
  correct its [h] to ç. The first word is now [ia], since its [h] was 20 ms from each of two cells.
  Likewise, an [aː] that's interrupted by 20 ms of d and then 20 ms of n becomes [ana] when
  *thunder*'s [d] is corrected to n.
- **Should the page say so when an added arrangement can't keep its spelling?** README.md gives this
  limit, but one ordinary edit reaches it. In *impar*, put the low vowel at 435–655 in Newer, choose
  the stage [impar] at 73%, and add an arrangement. It's [inmpar], with no warning.
- **Should a sound that falls between two steps be listed?** README.md says that it isn't. With only
  a closed tip at 300–331, and a nose that goes from 0–31 to 660–691, no stage has the [n̥] that
  they make as they pass. If the nose goes to 600–631, one does.
- **Should the table and "Add to the table" take the same symbols as a correction?** They cut a
  pasted ⁿd̪̤͡z̪̤ʷʱ short without a word, though it has five characters and a correction takes it whole.
  A cell also keeps a no-break space after its symbol, so *bon* can read [bo n], as if with a pause.
