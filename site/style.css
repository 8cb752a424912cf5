@import "stet/look";

@palette { color: #2f6b4f; gray: warm }

:root {
  --font-heading: "Iowan Old Style", "Palatino Linotype", Palatino, Charter, Georgia, serif;
  --font-size: 15px;
  --paper: light-dark(#f6f2e8, #181a17);
  --hot: light-dark(#c8452c, #f08a6e);
  --cold: light-dark(#2773b0, #72b4e8);
  --power: light-dark(#e0a526, #d9a636);
  --queue: light-dark(#77589e, #b79be0);
}

html, body { background: var(--paper) }

.masthead, .workbench {
  max-width: 96rem;
  margin-inline: auto;
  padding-inline: 1.25rem;
}

.masthead {
  display: flex;
  flex-wrap: wrap;
  gap: 0.5rem 1rem;
  align-items: center;
  justify-content: space-between;
  padding-block: 0.75rem;

  hgroup { display: flex; flex-wrap: wrap; gap: 0 1rem; align-items: baseline }
  h1 { font-size: 1.7rem; color: var(--primary-text) }
  p { margin: 0 }
}

.toolbar { display: flex; flex-wrap: wrap; gap: 0.15rem }

.link-notice {
  display: flex;
  flex-wrap: wrap;
  gap: 0.5rem;
  align-items: center;
  width: 100%;
  padding: 0.5rem 1rem;
  border: 1px solid var(--power);
  border-radius: 14px;
  background: color-mix(in srgb, var(--power) 15%, var(--card));

  p { flex: 1 1 20rem }
}

.workbench {
  display: grid;
  grid-template-columns: 21.5rem minmax(0, 1fr);
  gap: 1.25rem;
  align-items: start;
  padding-bottom: 3rem;
}

.forms, .panel {
  background: var(--card);
  border: 1px solid var(--border);
  border-radius: 14px;
}

/* The choices */

.forms {
  position: sticky;
  top: 0.75rem;
  max-height: calc(100dvh - 1.5rem);
  overflow-y: auto;
  padding: 0.25rem 1rem 1rem;

  [role=tab] { flex: 1; justify-content: center; font-size: 1rem }
}

.form { display: grid; gap: 0.7rem; padding-top: 0.75rem }

.picker {
  display: grid;
  gap: 0.3rem;
  min-width: 0;
  margin: 0;
  padding: 0;
  border: 0;

  legend, .slider span {
    display: flex;
    justify-content: space-between;
    align-items: baseline;
    width: 100%;
    margin-bottom: 0.2rem;
    padding: 0;
    font-size: 0.875rem;
    font-weight: 600;
  }

  &:disabled .tiles { opacity: 0.45 }
}

.form small { font-size: 0.75rem; font-weight: 400; color: var(--muted-foreground) }

.tiles { display: grid; grid-auto-flow: column; grid-auto-columns: 1fr; gap: 0.25rem }
.tiles.heaters { grid-auto-flow: row; grid-template-columns: 1fr 1fr }

.tile {
  position: relative;
  display: flex;
  flex-direction: column;
  align-items: center;
  gap: 0;
  padding: 0.35rem 0.1rem;
  border: 1px solid var(--border);
  border-radius: 8px;
  font-size: 0.85rem;
  font-weight: 500;
  line-height: 1.25;
  white-space: nowrap;

  /* The radio button covers its tile unseen, so that it still takes the clicks and the keys. */
  input { position: absolute; inset: 0; width: 100%; height: 100%; margin: 0; opacity: 0 !important }
  input:enabled { cursor: pointer }

  &:hover:has(:enabled) { border-color: var(--primary) }
  &:has(:focus-visible) { outline: 2px solid var(--ring); outline-offset: 2px }
  &:has(:checked) { background: var(--primary); border-color: var(--primary); color: var(--primary-foreground) }
  &:has(:checked) small { color: inherit }

  &.ruled-out {
    border-style: dashed;
    opacity: 1;
    color: var(--muted-foreground);

    span { text-decoration: line-through }
    small { color: var(--hot) }
  }
}

.cable-bar {
  display: flex;
  height: 1.1rem;
  overflow: hidden;
  border-radius: 5px;
  background: var(--muted);
  box-shadow: inset 0 0 0 1px var(--border);

  span { overflow: hidden; color: #222; font-size: 0.7rem; line-height: 1.1rem; text-align: center; transition: width 0.3s }
  .hookups { background: #c9c4b5 }
  .extras { background: #857f6e }
  .heater { background: var(--power) }
  .room { background: #f0cf85 }
}

.overloaded {
  .hookups { background: #f0a897 }
  small { color: var(--hot) }
}

/* High contrast drops every background that isn't one of the theme's own colours. */

@media (forced-colors: active) {
  .tile:has(:checked) {
    forced-color-adjust: none;
    border-color: Highlight;
    outline-color: CanvasText;
    background: Highlight;
    color: HighlightText;
  }

  .cable-bar { forced-color-adjust: none; border: 1px solid CanvasText }
}

/* The results */

.results { display: grid; grid-template-columns: minmax(0, 1fr); gap: 1.25rem }
.stage { overflow: hidden }
.scene { display: block; width: 100%; user-select: none }
.is-paused .scene * { animation-play-state: paused !important }
.picture .zoomable-buttons { inset: 0.5rem auto auto 0.5rem }
.picture .zoomable-buttons [aria-disabled=true], .gist { display: none }
.panel tr:not(:hover) { --row-background: var(--card) }
.panel td.wrap { min-width: 6rem }
#sheet-year :is(th, th *, td) { white-space: normal }
.results h2 { margin: 0 }
details.panel { margin: 0; padding: 0.25rem 1.1rem }
details.panel[open] { padding-bottom: 1rem }
summary { font-weight: 600 }

.badge[class*=complaint-] { color: var(--tone); background: color-mix(in srgb, var(--tone) 13%, transparent) }
.complaint-cold, .complaint-lukewarm { --tone: var(--cold) }
.complaint-weak, .complaint-unserved { --tone: var(--hot) }
.complaint-long_wait, .complaint-rushed { --tone: var(--queue) }

/* On a narrow screen it's all one column, and the drawing stays in view above the choices. */

@media screen and (max-width: 62rem) {
  .masthead { padding-inline: 1rem }
  .workbench { display: flex; flex-direction: column; align-items: stretch; gap: 0; padding-inline: 0 }
  .results, .stage { display: contents }
  .stage > * { order: -1; background: var(--card) }
  .forms, .results > :not(.stage) { margin: 0.75rem 0.5rem 0 !important }
  .forms { position: static; max-height: none; padding-inline: 0.6rem }
  .tile { padding-block: 0.55rem }
}

@media screen and (max-width: 62rem) and (max-aspect-ratio: 4/5) {
  .picture { position: sticky; top: 0; z-index: 5 }
  .gist { display: block; margin: 0; padding: 0.2rem; background: var(--primary); color: var(--primary-foreground); font-size: 0.85rem; font-weight: 600; text-align: center }
  html { scroll-padding-top: calc(40vw + 2rem) }
}

@media (max-width: 25rem) {
  .toolbar svg { display: none }
}

/* On paper, it's the verdict, the drawing and the plumber's sheet. */

@media print {
  html, body { background: none }
  .forms, .transport, .tallies, .screen-only, .zoomable-buttons { display: none !important }
  .masthead, .workbench { padding: 0 }
  .workbench, .results { display: block }
  .panel { border: 0 }
  .stage { print-color-adjust: exact }
  .sheet { break-before: page }
}
