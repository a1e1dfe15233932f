@import "stet/look";

/* The media blocks, here and in the views' own sheets, add up to these layouts. A media query can't
   use a variable, so each writes its sizes out, just as they're written here. A rem is 16 pixels.

   Wide, (width > 66rem). The tower, the chart and the lists are three columns that fill the window.
     Short, (height < 40rem). The pictures get more of the room, and the chart loses its heading.
     Shorter, (height < 30rem). The list under the chart is left to screen readers too.

   Narrow, (width <= 66rem). The page scrolls between the pictures above and the tools below.
     A phone, (width < 36rem). It's packed tighter, and the pictures give up room to long advice.
     On its side, (36rem <= width <= 66rem) and (height <= 36rem). It's packed as tightly, and the
       pictures are beside the lists.
     The towers' links have their own row up to (width <= 44rem), unless it's on its side. */

@palette { color: #d9542b; gray: cool }

:root {
  --radius: 12px;
  --font-sans: ui-rounded, "SF Pro Rounded", "Segoe UI", Roboto, Arial, sans-serif;
  --font-heading: "Iowan Old Style", "Palatino Linotype", Palatino, Georgia, serif;
  --ink: #27305a;
  --soft-ink: #565f8a;
  --good: #17794f;
  --bad: #c8283f;
  --caution: #9a5c08;
  --gold: #ffc94a;
}

/* Each cloud's color. Its shades are mixed from this one. */
.tint-rose { --tint: #ffb0c4 }
.tint-apricot { --tint: #ffc596 }
.tint-butter { --tint: #ffe98c }
.tint-lime { --tint: #cdec8e }
.tint-mint { --tint: #9fe8cb }
.tint-sky { --tint: #9fdcff }
.tint-iris { --tint: #adb8ff }
.tint-violet { --tint: #dfb2fa }
.tint-cocoa { --tint: #d5b39f }
.tint-pearl { --tint: #ebebf3 }

[class*="tint-"] {
  --tint-light: color-mix(in oklab, var(--tint) 55%, white);
  --tint-shade: color-mix(in oklab, var(--tint) 82%, #55509e);
  --tint-edge: color-mix(in oklab, var(--tint) 58%, #3d3878);
}

/* In a wide window, the note and the tools are at the foot of the game, so it has to fit. */
.game {
  display: grid;
  grid-template-rows: auto minmax(0, 1fr);
  height: 100dvh;
  min-height: 390px;
  color: var(--ink);
  isolation: isolate;
}

.masthead {
  display: flex;
  align-items: center;
  gap: 0.5rem;
  padding: 0.6rem 1.25rem;
}

.masthead > button { flex: none }
.masthead > button[aria-pressed]:not(:hover) { background: none; color: inherit }
.masthead h1 { margin: 0 auto 0 0; font-size: 1.3rem; font-style: italic }
.places { display: flex; align-items: center; gap: 0.3rem; min-width: 0 }

.game > main {
  display: grid;
  grid-template:
    "brief chart workbench" minmax(0, auto)
    "scene chart workbench" minmax(0, 1fr)
    / minmax(0, 1fr) clamp(15rem, 22vw, 21rem) clamp(23rem, 28vw, 25rem);
  gap: 0 0.75rem;
  width: 100%;
  max-width: 100rem;
  margin: 0 auto;
  padding: 0 1.25rem 1rem;
}

.brief { grid-area: brief; max-width: 36rem }
.brief h2 { margin: 0; font-family: var(--font-heading); font-size: 1.7rem }
.brief p { margin: 0.2rem 0 0; color: var(--ink); font-size: 0.95rem; line-height: 1.4 }

.panel {
  display: flex;
  flex-direction: column;
  gap: 0.6rem;
  min-height: 0;
  padding: 0.85rem;
  border-radius: 20px;
  background: rgb(255 255 255 / 0.62);
  box-shadow: 0 0 0 1px rgb(255 255 255 / 0.7) inset, 0 10px 30px rgb(60 70 140 / 0.12);
}

.panel h3 {
  display: flex;
  justify-content: space-between;
  align-items: baseline;
  margin: 0 0.2rem 0.35rem;
  font-size: 1rem;
}

.panel h3 small { color: var(--soft-ink); font: 0.75rem var(--font-sans) }

/* The red row is the step that a verdict blames, on the pole or among the draft's clouds. */
.workbench :is(.sortable-row:has(.culprit), .recipe.culprit) {
  background: #fff1f2;
  box-shadow: 0 0 0 2px var(--bad);
}

.pictures { display: contents }
.stage { grid-area: scene; position: relative }
.plan { grid-area: chart }
.workbench { grid-area: workbench }

/* In a wide window the title leaves room for the turn buttons, which are larger for a finger. */
@media (width > 66rem) {
  .brief { --turner-size: 2rem }

  .brief h2 {
    align-content: center;
    min-height: var(--turner-size);
    margin-right: calc(2 * var(--turner-size) + 0.6rem);
  }

  @media (any-pointer: coarse) {
    .brief { --turner-size: 2.75rem }
  }
}

/* In a short one the pictures need more of the room, and the tower stands clear of a note. */
@media (width > 66rem) and (height < 40rem) {
  .masthead { padding-block: 0.3rem }
  .brief h2 { font-size: 1.35rem; line-height: 1.2 }
  .brief p { font-size: 0.88rem }
  .stage .tower { height: calc(100% - 1.5rem) }
  .plan { gap: 0.25rem; padding-block: 0.5rem }
  .plan h3 { display: none }
}

/* On a narrow screen the page scrolls, and the two pictures stay in view above the lists. */
@media (width <= 66rem) {
  .game { display: block; height: auto; min-height: 100dvh }
  .masthead { flex-wrap: wrap; gap: 0 0.25rem; padding: 0.4rem 0.75rem }
  .masthead h1 { font-size: 1.15rem }
  .places { flex: 1 1 0; justify-content: flex-end }
  .game > main { display: flex; flex-direction: column; gap: 0.4rem; padding: 0 }
  .brief { padding: 0 0.75rem }
  .brief h2 { font-size: 1.35rem }
  .brief p { font-size: 0.88rem }

  .pictures {
    position: sticky;
    top: 0;
    z-index: 2;
    display: grid;
    grid-template: "scene chart" var(--pictures-height) / minmax(0, 1fr) minmax(0, 23svh);
    padding: 0.25rem;
    background: #b3d3f5;
  }

  .plan { padding: 0.25rem; border-radius: 14px }
  .plan h3 { display: none }
  .workbench { padding: 0.75rem 0.75rem 0; border-radius: 20px 20px 0 0 }

  /* The note floats just above the tools, where notice.css puts it by these sizes. The focus is
     scrolled clear of both, and of the pictures above it. */
  .game {
    --pictures-height: 43svh;
    --note-height: 7.75rem;
    --note-margin: 0.6rem;
    --note-bottom: calc(4.4rem + var(--room-for-ways));
    --room-above: calc(var(--pictures-height) + 1rem);
    --room-below: calc(var(--note-bottom) + var(--room-for-note) + 0.1rem);
    --room-for-ways: 0rem;
    --room-for-note: 0rem;
  }

  .game:has(.ways) { --room-for-ways: 2.75rem }

  /* A note that's set aside keeps its room, or the list would move under the step that's held. */
  .game:has(.note, .set-aside) { --room-for-note: var(--note-height) }
  .game:has(.note, .set-aside) .bench { margin-bottom: var(--room-for-note) }

  /* Leaving a field can bring a note or clear one, and nothing may move under the press. */
  .game .editor { margin-bottom: var(--note-height) }

  :is(.bench, .editor, .sides) * { scroll-margin-block: var(--room-above) var(--room-below) }
}

/* The links have a row of their own, unless the window is short. */
@media (width < 36rem), (width <= 44rem) and (height > 36rem) {
  .places { order: 1; flex-basis: 100% }
}

/* On a phone, either way up, this leaves room for a loose cloud on the first screen. */
@media (width < 36rem), (width <= 66rem) and (height <= 36rem) {
  .masthead { padding-block: 0.1rem }
  .game > main { gap: 0.25rem }
  .brief h2 { font-size: 1.2rem; line-height: 1.2 }
  .brief p { font-size: 0.82rem; line-height: 1.3 }
  .workbench { padding-top: 0.5rem }
}

/* The rest of a phone's first screen needs 20.25rem, with a name of two lines and a loose cloud. */
@media (width < 36rem) {
  .game:has(.advice) .pictures {
    grid-template-rows:
      clamp(30svh, 100svh - 20.25rem - var(--advice-height), var(--pictures-height));
  }
}

/* A short screen has no room for the pictures above the lists, so they stay in view beside them. */
@media (36rem <= width <= 66rem) and (height <= 36rem) {
  .game { --masthead-height: 3rem; --lists-width: 22.5rem; --room-above: 0.5rem }
  .masthead { flex-wrap: nowrap; height: var(--masthead-height) }
  .masthead h1 { flex: none; padding-right: 0.5rem }

  .game > main {
    display: grid;
    grid-template:
      "pictures brief" auto
      "pictures workbench" 1fr
      / minmax(0, 1fr) var(--lists-width);
  }

  .pictures {
    grid-area: pictures;
    align-self: start;
    grid-template:
      "scene chart" calc(100svh - var(--masthead-height) - 0.5rem)
      / minmax(0, 1fr) min(45svh, 65%);
  }
}
