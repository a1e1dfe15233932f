# Reviews

## 2027-01-09, at 2c7feed

The built page was driven in Chromium by mouse, keys and touch. Two bugs were found, both in the
workshop's fields. None was found in the climb, the count, the hints or the addresses.

### Bugs

1. **Advice or a name that's too long can be thrown away without a word.**
   - Input: open `?tower=6` and choose "Make a tower". In Advice, type these 82 characters, and
     don't press Enter: `Start with the widest cloud, then turn back on the narrow one, and mind the
     clock!` Then click or tap "Send Pip up".
   - Right answer: the page says that the advice was refused, and why, for long enough to be read.
     README.md says that advice is taken "when you leave its field", and that a change outside the
     limits "isn't made, and the page says why".
   - What it did: the field was emptied, and the only note was "The stair runs out". Share then gave
     an address with no advice. On a phone the field may be off the screen, so nothing shows the
     loss. "Hint" and a tower's link do the same, and so does a click on "Add a cloud". So does the
     31-character name `Happy birthday to you, Grandma!`, followed by "Hint". After Enter, "Share"
     or "Stair", the refusal does show.
2. **A double click on Remove removes two clouds, or two balconies.**
   - Input: copy tower 1, and double-click or double-tap "Remove Rose". Or copy tower 12, and
     double-click "Remove Cat".
   - Right answer: only that one goes. The maker never chose the other, and elsewhere a double click
     is one press: on "Take off", "Thread" and "Do it for me" it moved one step.
   - What it did: Rose and Apricot both went, and the draft was saved without them. One Undo brought
     back only Apricot. On tower 12, the balconies at 8 and 13 both went.

### For the owner to decide

- **A fresh copy can lose the only draft for good.** Name a draft, click "Copy the tower last
  played" and reload. The page never asked, and Undo is now empty. README.md says that Undo lasts
  only until you leave the workshop. Should it ask first, or keep the draft that it replaced?
- **Advice that's still being typed is lost at a reload or Back,** with no warning. README.md takes
  it only at Enter or on leaving the field. Should Back count as leaving?
- **A bad tower number opens another tower without a word.** `?tower=40.`, as a link at the end of a
  sentence may arrive, shows the last tower played, and so do `?tower=0` and `?tower=1000000`. A bad
  `?made=` gets "This address doesn't work". Should these too?
- **A damaged save starts the game afresh without a word.** With its last five characters cut off,
  the stair was gone and nothing said why. The text was kept, as README.md says, but a player can't
  get it back from the page.
- **A wide name uses up the room that wide advice needs.** At 360 by 640, with 30 🥐 for a name and
  80 for advice, the buttons cover two fifths of the first loose cloud. That advice is four lines,
  where README.md allows about six. English in capitals, and all Ws, fit.

### Tried, and found right

- 588 random drafts, each with a stair, against a separate model of the rules. Every verdict's title
  and red row agreed, for every kind of fault, and so did the count wherever there were up to six
  clouds. Following hints won on all 427 that had a way up. A fifth of the drafts had ten lopsided
  clouds, and the slowest count or hint took 0.45 seconds.
- Names and advice through Share to another browser, and through a reload: emoji at the limit and
  past it, combining marks, Hebrew, a byte order mark, NUL, tabs, and spaces of several kinds.
- Typing during a climb, shortcuts in a list or behind a dialog, heights typed by key, Undo or
  leaving while a step is held, two tabs on one draft, and coming back to a tab that had left.
- Storage that's full, where the page warns, or blocked. The smallest tower, a tall one, tower
  999,999, and addresses with something added at the end.
- Tabs built from before advice and from before the workshop, left open beside today's page. Neither
  dropped anything, though "Limits" in README.md warns that they do. Their own changes weren't saved.

Not tried: a killed browser, two saves within milliseconds, sound, and any browser but Chromium.

## 2027-01-09, a second look, at e89d9e4

The built page was driven in Chromium again, where the first review didn't go. One bug was found.
The code hasn't changed, so the two above are still open.

### Bugs

1. **In a wide, short window, notes appear below the bottom of the screen.**
   - Input: use a window whose page is 1280 by 551, about what a 1920 by 1080 laptop leaves at 150%
     scaling. Open `?tower=6` and choose "Make a tower". In Advice, type the 82 characters from the
     first review's bug 1, and press Enter. Or, in a fresh browser, open a shared address with its
     last three characters cut off. Or open tower 1 and press H.
   - Right answer: the note is in sight. README.md says that a refused change "isn't made, and the
     page says why", and that for a bad address "the page says that it can't open that tower".
   - What it did: the advice was emptied, and nothing on the screen said why. The cut address showed
     "1. First Light", with only the blank top edge of the note in sight. H seemed to do nothing,
     and after C the verdict couldn't be read. Each note is there if you think to scroll down.
   - Other sizes: at 1093 by 525 and 1057 by 551 it's the same. At 1280 by 585, only part of the
     title shows. At 1056 by 551 and 1366 by 625, the note is in sight.

### For the owner to decide

- **Trying a move and cancelling it wipes the verdict.** On tower 2, send Pip up Apricot, Rose, Sky.
  On "Move Rose", press Space, Up and Escape. The stair is as it was, but the note, the red row and
  both marks are gone. README.md says that a verdict "stays until the stair changes or its note is
  closed". Should it come back, or should the rule say so?
- **A mouse can't easily reach the later towers in a narrow window.** At 768 by 900 the links end
  at 8, with no scrollbar or arrow, and turning the wheel doesn't move them. It looks like a game of
  eight towers. Choosing the last link does move the row a little.
- **High contrast hides the red row and the solved marks.** With forced colors on, the blamed step
  looks like the others, and so does a solved tower's link. The note and both pictures' marks show.
- **A held key can stall the hardest drafts.** On `hardest` in made/samples.tests, one hint takes
  0.36 seconds. Holding H for two seconds kept the page busy for 21, and holding Down in "Pip's
  start" from 11:15 to 11:40 took 10. On ten clouds with many ways up, Down didn't lag.
- **Two tabs that save at the same moment lose a change without a word,** as "Limits" warns. The
  losing tab goes on showing a stair that isn't saved. It happened in five tries of five at the same
  millisecond, and in none at 20 milliseconds apart or more.
- **A damaged draft is replaced without a word,** as a damaged save is. Its text is kept under
  `spiral-stair-draft.unread`, but a maker can't get it back from the page.

### Tried, and found right

- 3,875 random clicks, taps, keys, drags, reloads, Backs and Forwards, in three sizes of window.
  Some drags were interrupted by Undo, C, Escape, "How to play" or Back. After each, the fields,
  the pole and the chart agreed with what was saved, and the page had thrown no error.
- A browser that was killed after four minutes of steady changes lost 56 seconds of them, which is
  within what "Limits" says. A frozen tab caught up when it woke. Coming back from another page,
  with or without the browser's page cache, put no old field over a newer draft.
- Sound, by the notes that the page asks for: a winning climb plays them, and muting holds across
  tabs and a reload. Dark mode, the clipboard, and sharing advice that's still being composed.
- A double click or tap on Close, "Next tower", Done and a loose cloud's row. Enter held on Thread,
  Remove and "Send Pip up". Moving a step by two taps, and turning the tower by finger.
- Towers 1 to 20 and 999,999, and a tall shared one with the longest name and advice in Ws, open
  with the whole chart and a loose cloud in sight on both phones.

Not tried: a real phone and its on-screen keyboard, a screen reader, and any browser but Chromium.
