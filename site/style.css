@import "stet/look";

@palette { color: #14788f; gray: warm }

:root {
  --radius: 10px;
  --font-heading: ui-rounded, "Arial Rounded MT Bold", "Trebuchet MS", system-ui, sans-serif;
  --sea: #1f93ad;
  --sand: #f9ebc8;
}

html, body { background: light-dark(#fffaf0, var(--background)) }

/* The frame. The beach is as wide as it can be while all of it fits in the window's height. */

main {
  --stage-width: max(42.5rem, (100dvh - 14rem) * 1.482);
  display: grid;
  grid-template-columns: minmax(0, var(--stage-width)) 22.5rem;
  grid-template-areas: "masthead masthead" "scenes story" "stage story" "stage aside";
  grid-template-rows: auto auto auto 1fr;
  justify-content: center;
  align-items: start;
  gap: 0.5rem 1.5rem;
  padding: 0.75rem 1.25rem;
}

.masthead { grid-area: masthead; display: flex; align-items: center; gap: 0.75rem }
.masthead hgroup { display: flex; flex: 1; flex-wrap: wrap; align-items: baseline; gap: 0 1rem }
.masthead h1 { margin: 0; font-size: 1.5rem; letter-spacing: -0.01em }
.masthead p { margin: 0; color: var(--muted-foreground) }

.actions { display: flex }

.logo, .scoop { display: inline-grid; flex: none; place-items: center; border-radius: 50%; color: white }
.logo { width: 2.25rem; height: 2.25rem; background: #dc2f55; rotate: -12deg }
.logo svg { width: 1.4rem; height: 1.4rem }
.scoop { width: 1.25rem; height: 1.25rem }
.scoop svg { width: 0.8rem; height: 0.8rem }

.scenes { grid-area: scenes; flex-wrap: wrap; row-gap: 0; white-space: nowrap }

.story {
  grid-area: story;
  display: grid;
  justify-items: start;
  gap: 0.3rem;
  margin: 0 0 0.3rem;
  padding: 0.7rem 0.9rem;
  border-radius: 12px;
  background: light-dark(var(--sand), var(--muted));
}

.story p { margin: 0; line-height: 1.4 }
.story button { display: flex; align-items: center; gap: 0.3rem; font-size: 0.85rem }

aside { grid-area: aside; display: grid; gap: 0.9rem }
aside section { display: grid; gap: 0.4rem }
aside h2 { margin: 0; font-size: 1rem }
aside header small { color: var(--muted-foreground) }
aside header { display: flex; align-items: baseline; justify-content: space-between; gap: 0.5rem }

/* The beach */

.stage {
  grid-area: stage;
  container-type: inline-size;
  overflow: hidden;
  border-radius: 16px;
  background: var(--sea);
  box-shadow: 0 0 0 1px var(--border), 0 8px 24px rgb(90 60 10 / 0.1);
}

/* The toolbar floats on the sea, which the canvas continues. */
.toolbar {
  display: flex;
  flex-wrap: wrap;
  justify-content: space-between;
  gap: 0.5rem;
  padding: 0.6rem 0.75rem 0;
}

.pills { display: flex; gap: 2px; padding: 3px; border-radius: 99px; background: #0d5f73 }
.pills button { min-height: 2rem; padding-inline: 0.75rem; border: 0; border-radius: 99px; background: none; box-shadow: none; color: white }
.pills button:hover:enabled { background: rgb(255 255 255 / 0.16) }
.pills button:focus-visible { outline: 2px solid #ffd21f }
.pills button[aria-pressed="true"]:enabled { background: white; color: #0b4a5a }

.transport { display: flex; gap: 0.5rem }
.pills .play { width: 5.75rem; background: #ffd21f; color: #33261c; font-weight: bold }
.pills .play:hover:enabled { background: #ffe270 }
.play svg { fill: currentColor }

/* Where the toolbar would otherwise need a second row, the tools go without their icons. */
@media (min-width: 48rem) {
  @container (max-width: 47rem) {
    .tools svg { display: none }
  }
}

/* A finger on the sand doesn't scroll, so the sand always leaves some of the screen to swipe on. */
#beach {
  --room: 4rem;
  display: block;
  width: min(100%, (100svh - var(--room)) * 996 / 672);
  margin-inline: auto;
  scroll-margin-top: var(--room);
  aspect-ratio: 996 / 672;
  background: var(--sand);
  touch-action: none;
  user-select: none;
}

/* Zooming in can still fill the screen with sand, and then two fingers have to be the way out. */
#beach.zoomed { touch-action: pinch-zoom }

#beach:focus-visible { outline: 3px solid var(--ring); outline-offset: -3px }
#beach.aiming { cursor: crosshair }
#beach.grabbable { cursor: grab }
#beach.carrying { cursor: grabbing }

.caption { display: flex; align-items: center; gap: 0.7rem; min-height: 3.6rem; padding: 0.4rem 1rem; background: var(--card) }
.caption p { display: grid; margin: 0; line-height: 1.35 }
.caption small { color: var(--muted-foreground) }
.caption .scoop { width: 1.9rem; height: 1.9rem }
.caption .scoop svg { width: 1.15rem; height: 1.15rem }

/* The voting rules */

.choices { display: grid; gap: 0.5rem }

.rule {
  display: flex;
  align-items: center;
  gap: 0.6rem;
  padding: 0.35rem 0.35rem 0.35rem 0.7rem;
  border-radius: 12px;
  background: var(--card);
  box-shadow: 0 0 0 1px var(--border);
  font-weight: normal;
  cursor: pointer;
}

.rule:hover { box-shadow: 0 0 0 1px var(--input) }
.rule:has(:checked) { box-shadow: 0 0 0 2px var(--primary) }
.about { display: grid; flex: 1; gap: 0.1rem; line-height: 1.25 }
.verdict { display: flex; align-items: center; gap: 0.35rem; min-height: 1.25rem; font-size: 0.875rem }

.thumbnail { flex: none; width: 7.25rem }
.thumbnail canvas { display: block; width: 100%; border-radius: 8px }
.thumbnail small { display: block; margin-bottom: -0.2rem; font-size: 0.7rem; line-height: 1.35; text-align: center }

/* The count */

.count .end { margin-inline-start: auto }

.count ol { display: grid; gap: 0.15rem; margin: 0; padding: 0; list-style: none }
.count li { display: grid; grid-template-columns: 7.25rem 1fr auto; align-items: center; gap: 0.5rem }
.name { display: flex; justify-content: start; align-items: center; gap: 0.4rem; padding: 0.35rem 0.45rem; border-radius: 8px }
.name:hover { background: var(--accent) }
.name[aria-pressed="true"] { background: var(--card); box-shadow: 0 0 0 1px var(--input) }
.score { display: block; padding-block: 0.15rem; font-size: 0.875rem; line-height: 1.2; font-variant-numeric: tabular-nums }
.bar { height: 6px; overflow: hidden; border-radius: 3px; background: var(--accent) }
.bar div { height: 100%; border-radius: 3px; transition: width 200ms }
.one-on-one { margin: 0; color: var(--muted-foreground); font-size: 0.875rem }

/* The comparison */

.comparison { width: min(78rem, 100% - 1rem); max-width: none }
.comparison header { display: flex; align-items: center; justify-content: space-between }
.comparison h2 { margin: 0; font-size: 1.25rem }
.comparison h3 { margin: 0; font-size: 1.05rem }
.comparison p { margin: 0 }
.heats { display: grid; grid-template-columns: repeat(3, minmax(0, 1fr)); gap: 1.25rem }
.heat { display: flex; flex-direction: column; gap: 0.5rem }
.heat canvas { width: 100%; aspect-ratio: 996 / 672; border-radius: 10px; background: var(--sand) }
.legend { color: var(--muted-foreground); font-size: 0.85rem }

/* There's room for a result before it comes, so that the buttons don't move under the pointer. */
.findings { display: grid; flex: 1; align-content: start; gap: 0.2rem; min-height: 8rem }
.findings strong { font-size: 1.25rem }
.findings progress { width: 100% }
.findings ul { display: flex; flex-wrap: wrap; gap: 0.2rem 0.8rem; margin: 0; padding: 0; list-style: none }
.wins { display: flex; align-items: center; gap: 0.35rem }

/* The help */

.help { width: min(54rem, 100% - 2rem); max-width: none }
.help header { display: flex; align-items: center; justify-content: space-between }
.help h2 { margin: 0; font-size: 1.25rem }
.help h3 { margin: 0 0 0.15rem; font-size: 1rem }
.help p { margin: 0 }
.topics { display: grid; grid-template-columns: repeat(auto-fit, minmax(min(20rem, 100%), 1fr)); gap: 1rem 2rem }
.help dl { display: block; columns: 14rem; column-gap: 2rem; font-size: 0.875rem }
.help dl > * { break-inside: avoid }

/* In a narrow window, everything is in one column. */

@media (max-width: 69rem) {
  main {
    grid-template-columns: minmax(0, var(--stage-width));
    grid-template-areas: "masthead" "scenes" "story" "stage" "aside";
    grid-template-rows: none;
  }

  aside { grid-template-columns: repeat(auto-fit, minmax(min(20rem, 100%), 1fr)); align-items: start; column-gap: 1.5rem; margin-top: 0.5rem }
}

/* On a phone, the tools stay on the sea, and the controls for playing go under the sand. */

@media (max-width: 48rem) {
  main { padding-inline: 0.6rem }
  .masthead { gap: 0.5rem }
  .masthead h1 { font-size: 1.05rem; line-height: 1.15 }
  .masthead p { display: none }
  .scenes [role="tab"] { min-height: 2.4rem; padding-block: 0; font-size: 0.875rem }
  .story { font-size: 0.9rem }
  .stage { display: grid; grid-template-columns: minmax(0, 1fr); margin-inline: -0.6rem; border-radius: 0 }
  .toolbar { display: contents }
  #beach { scroll-margin-block: 0 var(--room) }
  .tools { justify-self: center; margin-top: 0.6rem }
  .transport { order: 1; flex-wrap: wrap; justify-content: center; padding: 0.3rem 0.3rem 0.6rem; background: var(--sand) }
  .caption { order: 2; min-height: 5.5rem }
  .pills button { min-height: 2.4rem; padding-inline: 0.55rem; font-size: 0.875rem }
  .heats { grid-template-columns: minmax(0, 1fr); gap: 1.75rem }
}

@media (prefers-reduced-motion: reduce) {
  .bar div { transition: none }
}
