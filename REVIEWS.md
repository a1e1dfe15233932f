# Reviews

## 2027-01-09, at 2c7feed

The built page was driven in Chromium by mouse, keys and touch. Two bugs were found, both in the
workshop's fields. None was found in the climb, the count, the hints or the addresses.

### Bugs

1. **Advice or a name that's too long can be thrown away without a word.**
   - Input: open `?tower=6` and choose "Make a tower". In Advice, type these 82 characters, and
     don't press Enter: `Start with the widest cloud, then turn back on the narrow one, and mind the
     clock!` Then click or tap "Send Pip up".
   - Right answer: the page says that the advice was refused, and why, for long enough to be read.
     README.md says that advice is taken "when you leave its field", and that a change outside the
     limits "isn't made, and the page says why".
   - What it did: the field was emptied, and the only note was "The stair runs out". Share then gave
     an address with no advice. On a phone the field may be off the screen, so nothing shows the
     loss. "Hint" and a tower's link do the same, and so does a click on "Add a cloud". So does the
     31-character name `Happy birthday to you, Grandma!`, followed by "Hint". After Enter, "Share"
     or "Stair", the refusal does show.
2. **A double click on Remove removes two clouds, or two balconies.**
   - Input: copy tower 1, and double-click or double-tap "Remove Rose". Or copy tower 12, and
     double-click "Remove Cat".
   - Right answer: only that one goes. The maker never chose the other, and elsewhere a double click
     is one press: on "Take off", "Thread" and "Do it for me" it moved one step.
   - What it did: Rose and Apricot both went, and the draft was saved without them. One Undo brought
     back only Apricot. On tower 12, the balconies at 8 and 13 both went.

### For the owner to decide

- **A fresh copy can lose the only draft for good.** Name a draft, click "Copy the tower last
  played" and reload. The page never asked, and Undo is now empty. README.md says that Undo lasts
  only until you leave the workshop. Should it ask first, or keep the draft that it replaced?
- **Advice that's still being typed is lost at a reload or Back,** with no warning. README.md takes
  it only at Enter or on leaving the field. Should Back count as leaving?
- **A bad tower number opens another tower without a word.** `?tower=40.`, as a link at the end of a
  sentence may arrive, shows the last tower played, and so do `?tower=0` and `?tower=1000000`. A bad
  `?made=` gets "This address doesn't work". Should these too?
- **A damaged save starts the game afresh without a word.** With its last five characters cut off,
  the stair was gone and nothing said why. The text was kept, as README.md says, but a player can't
  get it back from the page.
- **A wide name uses up the room that wide advice needs.** At 360 by 640, with 30 🥐 for a name and
  80 for advice, the buttons cover two fifths of the first loose cloud. That advice is four lines,
  where README.md allows about six. English in capitals, and all Ws, fit.

### Tried, and found right

- 588 random drafts, each with a stair, against a separate model of the rules. Every verdict's title
  and red row agreed, for every kind of fault, and so did the count wherever there were up to six
  clouds. Following hints won on all 427 that had a way up. A fifth of the drafts had ten lopsided
  clouds, and the slowest count or hint took 0.45 seconds.
- Names and advice through Share to another browser, and through a reload: emoji at the limit and
  past it, combining marks, Hebrew, a byte order mark, NUL, tabs, and spaces of several kinds.
- Typing during a climb, shortcuts in a list or behind a dialog, heights typed by key, Undo or
  leaving while a step is held, two tabs on one draft, and coming back to a tab that had left.
- Storage that's full, where the page warns, or blocked. The smallest tower, a tall one, tower
  999,999, and addresses with something added at the end.
- Tabs built from before advice and from before the workshop, left open beside today's page. Neither
  dropped anything, though "Limits" in README.md warns that they do. Their own changes weren't saved.

Not tried: a killed browser, two saves within milliseconds, sound, and any browser but Chromium.
