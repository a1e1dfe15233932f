# Spiral Stair of Clouds

This is a puzzle in a web page. Pip has to take breakfast to the balconies round a tower of sky
before noon, and you build her stair by threading clouds on to a pole. Twelve handmade towers bring
in the rules one at a time, and after them come endless ones that are made from their number. In the
workshop you can make a tower of your own, and send it to a friend.

## Running it

It's written in Stet, whose pages are experimental, and it has only been tried in Chromium. Run
these from the top of the project.

    stet run --watch    # serves it at http://127.0.0.1:8080
    stet test           # runs the tests, some of them in Chromium
    stet prove          # proves the claims
    stet release        # writes the site to site/dist

## Playing

Click a loose cloud to thread it, drag the steps to reorder them, and flip the lopsided ones. The
stair has to pass each balcony at just its height and direction. The chart shows the tower unrolled,
with the minute at which Pip will reach each slice. When you send her up, the page points to the
first place where she can't get through. There are hints and Undo, and it can all be played by
keyboard or by touch.

Here is a first game, in a browser that hasn't played before.

1. Open http://127.0.0.1:8080/?tower=1. Three clouds are on the pole, and Sky and Violet are loose.
2. Click Sky and then Violet, and choose "Send Pip up". When she stops, Violet's row is red, and a
   note says why.

   > **Rabbit's balcony is missed**
   > Violet is level with it at height 7, but doesn't pass south-east.

3. Choose Undo twice. Click Violet and then Sky, and send her up again.

   > **Breakfast is served!**
   > The last plate arrived at 11:54, 6 minutes before noon.

4. Choose "Next tower" to go on, or "Make a tower" to set a puzzle of your own.

## What you can rely on

The puzzle's rules are proved, for every tower and every stair. A climb succeeds just when it keeps
them, and one that fails names the first fault. A step that a hint says to thread leads on to a win,
ways up are counted correctly as far as 20, and every endless or shared tower can be solved.

The page round those rules is only tested. That takes in reading your moves and the address, giving
the rules the right tower and stair, all that's shown, saving, and the layout. It's also only tested
that the twelve handmade towers can be solved. [What's proved](#whats-proved) and [What's only
tested](#whats-only-tested) have the full lists, and the rest of this file is for looking things up.

## The rules

[SPEC.md](SPEC.md) leaves the details open, and this is how they were settled.

### The climb

Heights, turns and times are whole numbers. A full turn is eight slices, one for each direction.

- **Steps.** Each step rises by its thickness and turns by its width, from where the one below it
  ended. Pip crosses one slice a minute. Not every cloud has to be used.
- **Flips.** A flipped step turns the stair back, for itself and for every step above it.
- **Balconies.** A balcony is met when any one slice agrees with both its height and its direction.
  It's missed when the stair rises past it, or ends level with it, without meeting it. The stair
  only "runs out" if it ends below the next balcony that's waiting. A tower's balconies are all
  above the doorstep, and no two are level.
- **Headroom.** Wherever Pip stands, even on the doorstep, every step overhead has to leave the
  tower's gap below it. That includes steps that she never reaches, and ones that have melted.
- **Spare steps.** Pip stops at the last balcony. Slices beyond it count only as ceilings, so they
  may be melted or cramped.
- **Melting.** A cloud that lasts till 11:48 can be stood on at 11:48, and is gone at 11:49.
- **Noon.** The last breakfast has to arrive by 11:59.
- **The first fault.** Pip stops before the first slice that has anything wrong with it. If it has
  several faults, the page names a missed balcony, then melting, then a low ceiling, then noon.
  Of several balconies that go without it names the lowest, and of several ceilings the nearest.
- **The marks.** The red row is the step that the verdict blames. For a missed balcony, that's the
  step that's level with it or goes straight past its height. For a low ceiling it's the one
  overhead, and for melting or noon the one that Pip can't go on to. A stair that runs out has no
  red row. Both pictures mark the balcony that goes without, or else the slice that isn't safe.

### Notes

One note shows at a time. A refusal, which says why something can't be done, is in front of a
verdict, and a verdict is in front of a hint.

- **A verdict or a hint** stays until the stair or the puzzle changes, its note is closed, or you
  ask for another. A verdict that arrives while a dialog is open waits behind it.
- **Close** puts away only the note, though a verdict and a hint go together. The stair, Undo, the
  clock and the marks stay, and the next climb or hint shows a note again. A double click on a
  refusal's Close leaves the note that was behind it.
- **While a step is held** away from its place, no verdict shows, though a hint that was behind it
  does. The keys for a climb and a hint do nothing, and a climb that's under way is called off. If
  the move is cancelled, or the step is dropped where it was, a finished climb is back as it stood.
  A note that was closed stays closed, and confetti may play again.
- **A refusal** stays until it's closed or you make another move, which is a change, a hint, a
  climb, a skip or another tower. Back, Forward and another tab's change to what's open always clear
  it, along with a dialog's copy of it.
- **The press that leaves a field** isn't another move, whether it's a click, a double click or a
  tap. It does its job, and the field's refusal shows when it's let go. If that job is refused too,
  the note gives both reasons, and a dialog that it opens repeats the reason.

### The workshop

The workshop has one draft. It begins as a copy of the tower last played, with an empty pole, and a
button replaces it with a fresh copy. A tower counts as played once it's opened. The Puzzle tab has
the fields that change the draft, and the Stair tab has the usual lists.

| The maker can change | Within these limits |
|-|-|
| The name | It has 1 to 30 characters, and isn't all spaces. A character is a Unicode code point, so a flag counts as two. |
| The advice | It's one line of up to 80 characters, or none. Any number of spaces alone counts as none, and empties the field. |
| The clouds | There are 1 to 10, each of its own tint, 1 to 4 thick, 1 to 4 wide, and lopsided or not. Each never melts, or lasts till a time from 11:15 to 11:59. |
| The balconies | There are 1 to 4, each with a direction and a height from 1 to 40, and no two are level. Guests are named from the lowest up. |
| Pip's gap | It's from 2 to 4. |
| Her start | It's from 11:15 to 11:58. Moving it leaves every melting time as it reads on the clock, even one that's then before she starts. |

- **Changes.** One that's outside the limits isn't made, and a refusal says why. Undo and Redo cover
  every change, a fresh copy included, until you leave the workshop. A new balcony hangs where the
  highest step that hasn't got one ends. A double click or tap on Remove removes only the cloud or
  balcony that was chosen, and two taps within half a second are a double tap.
- **The name and the advice** are taken at Enter, or when you leave their field, and are shown just
  as typed, as plain text. Advice is a nudge or a greeting for whoever opens the address, so the
  maker sees it only in its field and under the name in Share. It never changes the count, or what a
  verdict or a hint says. A copy of a shared tower brings its advice, and one of a numbered tower
  has none.
- **The maker's stair** is built and climbed as on any tower. A changed cloud keeps its place on the
  pole, a removed one comes off, and one that stops being lopsided loses its flip. A win here marks
  no tower as solved.
- **Ways up.** A way is a winning stair that ends on the step that serves the last balcony. Ways
  differ if their clouds, order or flips do. The workshop counts them up to 20, always for the draft
  as it now is. With no way up, Hint says so. The count and any hint come within two seconds.

### Addresses and saves

- **An address gives the same puzzle for good,** since links and saves go by it. That holds for a
  number, as in `?tower=40`, and for a made tower. So the pins in towers/catalog.tests and
  made/code.tests are never rewritten to fit a change.
- **A made tower** can be shared or opened if and only if it has a way up. Its address holds the
  whole tower and nothing of the maker's stair, so a new name or new advice makes a new address.
- **A shared tower** opens under its name with an empty pole, and plays as any other does. Under the
  name is its maker's advice, after "Solved" if it's solved. With no advice, it says "Someone made
  this tower, and there's a way up it."
- **A bad address** for a made tower is one that's cut short, unreadable, outside the limits or has
  no way up. The page says that it can't open that tower, and shows the last one played. Nothing
  saved is lost.
- **The browser keeps** a stair and a solved mark for each address, and the draft with its stair.
  Nothing done with one tower, or with the draft, changes another's. Coming back with no address
  reopens the tower last played, even a shared one.
- **Two tabs** that have the same tower or the draft open show the same stair and puzzle. A change
  in one clears the other's Undo.

### The pictures and the window

- **Each balcony** in the round picture has a tag with its guest's face, its height and its
  direction.
- **A tall chart,** of over 25 rows, numbers only its even heights, and a balcony's odd one on its
  right.
- **In any window of at least 360 by 640 or 844 by 390,** a tower opens with "Hint" and "Send Pip
  up" in sight. A note is wholly in sight when it appears, however the page is scrolled, and the
  page scrolls if a refusal would cover the field that's being typed in.
- **On a phone of either of those sizes,** a tower also opens with its advice, its whole chart and a
  loose cloud in sight. The pictures shrink a little if a maker's advice needs the room.
- **The buttons that turn the view** are beside the title in a wide window, which is one of at least
  1057 by 390. There they're wholly in sight, and clear of the title, the advice, the clock, the gap
  and any note. In a narrower window they're in the round picture's bottom corners.
- **In a wide window under 640 high,** the pictures shrink to fit and the chart loses its heading.
  Under 480, the list below it is left to screen readers, as on a phone.

## Limits

- **Some endless towers are loose.** Of the first 1,000, seven have 100 solutions or more, and tower
  354 has 444.
- **A fresh copy replaces the draft without asking.** Undo brings it back, while Undo lasts.
- **Text that's still being typed isn't saved.** It's lost at a reload, and at a Back or Forward to
  another tower. If you go to another site and return, it's still in its field if the browser has
  kept the page, and is lost otherwise.
- **A bad tower number** opens the last tower played, with no note.
- **A damaged save starts the game afresh,** with no note. If any of it can't be read, none is
  rescued, and its text is kept under `spiral-stair.unread`. The page itself never writes such a
  save. The draft is saved apart, under `spiral-stair-draft`, and a damaged one starts afresh by
  itself, also with no note.
- **Saves are one value** in local storage, so there are two ways to lose a change. A browser that's
  killed can lose the last minute, and two tabs that save within milliseconds can lose one change.
- **A tab that's left running an older page can lose its own changes,** but no newer ones. If saving
  would drop shared towers' saves or the draft's advice, it saves nothing and says so.
- **Putting an older page back on the site does drop them,** the first time that it saves. The text
  from before is kept under `spiral-stair.replaced` or `spiral-stair-draft.replaced`. A page from
  before there was advice can't open an address that has any.
- **Advice in very wide characters** can take more room than a small phone's pictures give up, which
  is about six lines. It's all shown, and the loose clouds are then below the first screen. A very
  wide name takes room from the advice. If the two came to some 14 lines, which takes rare letters
  that are several times as wide as a W, the buttons would be below the first screen too. A long
  run of marks that can't be wrapped is cut off at the edge.
- **In a narrow window, the towers' links scroll sideways,** with no scrollbar.
- **High contrast** hides the red row and the links' solved marks.
- **The two seconds are measured,** and not proved. The hardest tower that a search over the clouds'
  shapes could find takes 0.3 seconds in Chromium, for its count or a hint. The page waits
  meanwhile, so a held key can keep the hardest drafts busy.

## What's proved

These hold for every tower and every stair. The claims are in site/src/rules, made, progress,
towers/weather and scene/tags.

- **The stair** uses only its own clouds, none of them twice, and only lopsided ones are flipped.
  Threading, taking off, moving or flipping a step leaves the others as they were, and in order. A
  moved step goes to the position that's asked for, or the nearer end, and keeps its flip. Cutting
  the stair down keeps just its lowest steps. The loose clouds are just those that aren't on it.
- **Pip's path.** Every slice has the height, the direction and the minute that follow from the
  steps below it, flips included. The steps are drawn from those same figures, with none left out.
- **Success.** A climb succeeds if and only if every balcony is met in both height and direction,
  before noon, with headroom all the way to the last one and no step gone when Pip's on it.
- **Failure.** A climb that fails names a fault that's really there, and nothing was wrong at any
  earlier minute. Of several faults, it names the one that "The first fault" says. A missed balcony
  is blamed on the first step that's level with it or higher. A stair only "runs out" if it ends
  below the next balcony that's waiting. No other fault could be mended by more steps on top.
- **Hints.** There's always one, unless the tower can't be solved.
  - It says that a stair will do if and only if the stair wins.
  - A step that it says to thread leads on to a win.
  - It only says to take a step off if no flips could save it. The steps below can lead to a win.
  - It only says to flip a step if that lets more of the clouds stay where they are.
- **Ways up.** Each stair that's counted wins and has no step to spare, and none is counted twice.
  Unless there are more than 20, none is missed.
- **Codes,** which are the part of an address that holds a made tower. A tower is given one if and
  only if it has a way up. That code opens exactly that tower, with its name and its advice, and no
  other code does. A code that's cut short opens nothing, and none opens a tower that has no way up.
- **A made tower** is played with its maker's clouds, balconies, gap and start, and each melting
  time as it reads on the clock.
- **Changes to the draft.** Moving the start changes nothing else. After any change, the steps that
  stay are still in order, and keep their flips if they're lopsided. Matching each step to its cloud
  is only tested, as when a cloud gets a new tint. Apart from advice, so is which changes are
  refused, and that the other changes do what's asked.
- **Advice** is taken if and only if it's all spaces, which counts as none, or one line of up to 80
  characters, which is kept exactly. Changing another field never alters it, and a copy of a
  numbered tower has none. New advice leaves the puzzle and the maker's steps as they were, so it
  can't change the count, a verdict or a hint.
- **Progress.** Recording one tower's stair, win or opening leaves every other's stair and solved
  mark as they were. The browser's storage can still lose them, as [Limits](#limits) says.
- **Endless towers.** Each can be solved, has three balconies in order and at different heights, and
  has clouds of different tints. Making one means trying random stairs until one has headroom. It
  isn't proved that this ends, but it did in a run of every number up to 999,999.
- **The balconies' tags** in the round picture are each given a place, and no two places overlap. A
  tag is only ever moved straight down. That it stays near its balcony is only tested.

## What's checked as it runs

A tower's type refuses balconies that are out of order, level or not above the doorstep, and two
clouds of one tint. The handmade towers are checked when the page is built. A made tower's type
refuses anything outside the workshop's limits, whether it comes from a field, an address or a save.

## What's only tested

- **The handmade towers** can be solved, and their ways are counted. All are played in the page.
- **A number still gives the same tower.** The handmade towers and 301 endless ones are pinned in
  everything that the rules look at. The weather only uses the random calls that Stet keeps the same
  between releases, and the compiler refuses the four likeliest others.
- **A code's format stays the same,** which three pinned codes check. A code with any one character
  wrong is refused.
- **Following one hint after another comes to an end.** The hints from 200 stairs on the first 40
  towers are pinned.
- **The search skips every dead end,** which is what makes it quick. It's compared with trying
  everything, on 300 towers of five clouds.
- **The rules get the stair that you see,** built from the open tower's clouds. After each of a run
  of random moves, the lists, the chart, Undo and the verdict are compared with a plain model. Every
  page test also checks, after each event, that the pictures are drawn from the stair in the lists,
  and that a tab has the stair that's saved.
- **The verdict's sentence, the red row and both pictures' marks agree,** for every kind of fault. A
  move that's given up by keys, mouse or finger leaves a finished climb as it stood.
- **The right note shows.** A press that leaves refused text is tried on 18 controls, by a click, a
  double click and a tap. Back, Forward and another tab's change are tried after eight ways of
  leaving the field.
- **A double click or tap** on a row's Remove, Take off or Thread does just what one press does.
- **The tags on the screen** have their own guests' faces, and are apart on five towers from 24
  angles. The kitchen covers none of the island's letters in the opening view, and no height on a
  tall chart is printed over another.
- **The page fits its window.** In eight sizes, a tower opens with room to play, no control is left
  out, the focus stays in sight in the lists and the workshop, and a finger or a key can close any
  note. Each kind of note and the tools are wholly in sight in 44 sizes, scrolled to either end. The
  turn buttons keep their size and stay clear in 31 wide ones, with the widest names and advice.
- **The workshop** has tests of its fields, its Undo, its two tabs and Share. Advice is shown with
  all its spaces, in Share and to a friend, and comes with a copy. Older drafts still open.
- **The rest of the page** is only tested too. That's the sentences, the clock, the picture, which
  position a drop asks for, reading the address, saving, and which towers are marked as solved.

No test listens to the sound or judges the animation. Coming back to a page that the browser has
kept, and running an older page beside this one, have only been tried by hand.

## Where things are

| In site/src | What it has |
|-|-|
| rules/ | The stair, the path, the verdict and the search. It has no vars or views. |
| towers/ | The handmade towers, and the weather that makes the rest. |
| made/ | A made tower: its limits, its changes, its count of ways and its code. It has no vars or views. |
| rules/lemmas/, towers/lemmas/ | The inner steps of the longer proofs. |
| game/ | The open tower and its stair, with a file each for the address, saves, edits and Undo, the draft's changes, previews and hints. |
| venue, ascent, progress | The kinds of tower that can be open, the climb being played, and the form of what's saved. |
| notes, notice | The rules for which note shows and what clears it, and the view that draws it. |
| scene/ | The tower in the round, which is plain SVG sorted from back to front. |
| bench, chart, status, help | The lists, the unrolled chart, the title and the clock, and the instructions. |
| workshop, editor, share | The workshop's tabs and count, the draft's fields, and its address. |
| helpers.tests, windows.tests | The page tests' shared steps, and their sizes of window. |

The layouts are listed at the top of site/style.css.

The page uses Stet's look, sortable, undo, dialog, tabs, shortcuts, tooltips and icons. It leaves
out three parts that might seem to fit. A drag on the tower turns it and doesn't pan it, so there's
no zoomable. A verdict has to stay until it's closed or the stair changes, so it isn't a toast, and
a refusal is shown in the same place. The steps are a list to put in order by hand, which data_table
doesn't do, and the draft's clouds are a form, with nothing to sort, filter or select.
