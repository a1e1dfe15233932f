# Spiral Stair of Clouds

A puzzle in a web page. Pip has to take breakfast to the balconies round a tower of sky before
noon, and you build her stair by threading clouds on to a pole. There are twelve handmade towers,
which bring in the rules one at a time, and after them endless ones that are made from their number.

Click a loose cloud to thread it, drag the steps to reorder them, and flip the lopsided ones. The
chart shows the tower unrolled, with the minute at which Pip will reach each slice. Then send her
up. If she can't get through, the page points to the first place where it goes wrong. There are
hints and undo, and it can all be played by keyboard or by touch. Your stairs are kept in the
browser, and each tower has an address to share, such as `?tower=40`.

It's written in Stet, whose pages are experimental, and it has only been tried in Chromium.

    stet run --watch    # serves it at http://127.0.0.1:8080
    stet test           # runs the tests, some of them in Chromium
    stet prove          # proves the claims
    stet release        # writes the site to site/dist

## The rules

Heights, turns and times are whole numbers. A full turn is eight slices, one for each direction.
[SPEC.md](SPEC.md) leaves the details open, and this is how they were settled.

- **Steps.** Each step rises by its thickness and turns by its width, from where the one below it
  ended. Pip crosses one slice a minute. Not every cloud has to be used.
- **Flips.** A flipped step turns the stair back, for itself and for every step above it.
- **Balconies.** A balcony is met when any one slice agrees with both its height and its direction.
  It's missed when the stair rises past it, or ends, without meeting it.
- **Headroom.** Wherever Pip stands, even on the doorstep, every step overhead has to leave the
  tower's gap below it. That includes steps that she never reaches, and ones that have melted.
- **Melting.** A cloud that lasts till 11:48 can be stood on at 11:48, and is gone at 11:49.
- **Noon.** The last breakfast has to arrive by 11:59.
- **The first fault.** Pip stops before the first slice that has anything wrong with it. If it has
  several faults, the page names a missed balcony, then melting, then a low ceiling, then noon.

If two tabs have the same tower open, the stair that was changed last is the one that's kept.

## What's proved

These hold for every tower and every stair. The claims are in site/src/rules.

- A stair uses only its tower's clouds, none of them twice, and only lopsided ones are flipped.
  Threading, taking off or flipping a step leaves the others as they were, and in order.
- Every slice of Pip's path has the height, the direction and the minute that follow from the steps
  below it, flips included.
- A climb succeeds only if every balcony is met in both height and direction, before noon, with
  headroom all the way and no step gone when she's on it.
- A climb that fails names a fault that's really there, and nothing was wrong at any earlier
  minute. A stair that keeps the rules is never said to fail.

## What's only tested

- That the towers can be solved. All twelve handmade ones are played through in the page. An
  endless tower is made round a stair that works, and a sample of them is solved by search.
- Which fault is named, when one slice has several.
- The hints: that following them ends in a stair that works, and that the search misses nothing on
  small towers.
- Everything on the screen: the sentences, the figures, the chart, the picture, where a dragged
  step lands, undo, saving, and that the page gives the rules the stair that you see.

No test listens to the sound or judges the animation.

## Where things are

| In site/src | |
|-|-|
| rules/ | The stair, the path, the verdict and the search. It has no vars or views. |
| towers/ | The handmade towers, and the weather that makes the rest. |
| game, ascent, progress | The state: the stair being built, the climb being played, and what's saved. |
| scene/ | The tower in the round, which is plain SVG sorted from back to front. |
| bench, chart, status, help | The lists, the unrolled chart, the verdict and the instructions. |

The page uses Stet's look, sortable, undo, dialog, shortcuts, tooltips and icons. It leaves out
three parts that might seem to fit. A drag on the tower turns it and doesn't pan it, so there's no
zoomable. A verdict has to stay until the stair changes, so it isn't a toast. The steps are a list
to put in order by hand, which data_table doesn't do.
