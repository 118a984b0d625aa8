@import "stet/look";
@import "./sheet.css";

@palette { color: #d98a0b; gray: cool; buttons: ink }

:root {
  --font-size: 14px;
  --paper: light-dark(#fffefb, #101b2b);
  --ink: light-dark(#1d2836, #dce6f5);
}

.is-overloaded { --tone: light-dark(#c8231a, #ff8577) }
.is-caution { --tone: light-dark(#a35c00, #f5b84d) }
.is-unchecked { --tone: light-dark(#5d6b94, #9fadd6) }
.is-within { --tone: light-dark(#1c7a4e, #5fd19a) }
.toned { color: var(--tone) }
.pill {
  padding: 1px 8px; border-radius: 99px; font-size: 12px; font-weight: 600; white-space: nowrap;
  color: var(--tone); background: color-mix(in srgb, var(--tone) 12%, transparent);
}

/* The frame */
.app { display: flex; flex-direction: column; height: 100dvh }
.app > main { flex: 1; min-height: 0 }
.masthead { display: flex; align-items: center; gap: 4px; padding: 8px 16px; border-bottom: 1px solid var(--border) }
.masthead h1 { display: flex; align-items: center; gap: 10px; margin: 0 auto 0 0; font-size: 16px }
.masthead h1 svg { width: 24px; height: 24px; color: #e8990f }

/* The preview */
.preview { container: preview / inline-size; position: relative; display: flex; flex-direction: column; height: 100% }
.preview.stale > :not(.stale-notice) { opacity: 0.45; transition: opacity 0.2s 0.3s }
.stale-notice {
  position: absolute; z-index: 2; top: 124px; left: 50%; translate: -50%; width: max-content;
  margin: 0; padding: 6px 14px; border-radius: 99px; background: var(--ink); color: var(--paper);
}
.totals { display: flex; flex-wrap: wrap; gap: 8px 32px; margin: 0; padding: 10px 16px; border-bottom: 1px solid var(--border) }
.totals dt { font-size: 12px; font-weight: 400; color: var(--muted-foreground) }
.totals dd { margin: 0; font-size: 19px; font-weight: 650; font-variant-numeric: tabular-nums; color: inherit }
.totals .is-overloaded { margin-left: auto }
.toolbar { display: flex; flex-wrap: wrap; align-items: center; gap: 4px 12px; min-height: 45px; padding: 0 16px; border-bottom: 1px solid var(--border) }
.toolbar [role=tablist] { align-self: stretch; margin: 0 auto 0 0; border: 0; box-shadow: none }
.toolbar .muted { font-size: 12px }
.output { display: flex; flex-direction: column; flex: 1; min-height: 0; margin: 0; padding: 0; gap: 0 }
.schedule { flex: 1; min-height: 0; overflow: auto; padding: 12px 16px }
.schedule > p, .letterhead > p, .printout > p { margin: 0 0 12px }
.letterhead, .printout { display: none }

/* Beside its verdict, a Caution would be past the table's edge on a laptop. */
.pages .pill + .pill { display: block; width: fit-content; margin-top: 2px }

/* The drawing. The zoom buttons have a margin of their own, so that they cover none of it. */
.drawing-pane { display: flex; flex-direction: row-reverse; flex: 1; min-height: 0; background: var(--paper) }
.drawing-pane > :not(.drawing) { position: static; align-self: end; flex-direction: column; margin: 0 4px 20px 8px }
.drawing { contain: strict; will-change: scroll-position; flex: 1; height: 100%; overflow: auto; outline-offset: -2px }
.diagram {
  display: block; max-width: none; margin: 0 auto;
  width: calc(var(--zoom) * clamp(var(--sheet-width) * 0.75, 100%, var(--sheet-width) * 1.3));
}

@media screen {
  .diagram .node { cursor: pointer; outline: none }
  .diagram .target { pointer-events: all }
  .diagram .node:hover .target { fill: #e8990f12 }
  .diagram .node:focus-visible .target { stroke: var(--ink); stroke-width: 2 }
  .diagram #selected { fill: #e8990f1f; stroke: #e8990f }
  .diagram .fold { cursor: pointer; user-select: none; outline: none }
  .diagram .fold.open { display: inline }
  .diagram .fold.open rect { fill: var(--paper); stroke: #8a94a380 }
  .diagram .fold.open text { fill: var(--muted-foreground); font-weight: 400 }
  .diagram .fold:is(:hover, :focus-visible) rect { stroke: var(--ink); stroke-width: 1.5 }
}

@media screen and (prefers-color-scheme: dark) {
  .diagram, .diagram .reading.is-within { color: var(--ink) }
  .diagram :is(.paper, .body) { fill: var(--paper) }
  .diagram :is(.is-overloaded, .is-caution, .is-unchecked) { color: var(--tone) }
  .diagram .is-overloaded .body { fill: #431c1f }
}

@container preview (max-width: 700px) {
  .totals { display: grid; grid-template-columns: repeat(3, auto); gap: 4px 12px }
  .totals dd { font-size: 16px }
  .totals .is-overloaded { margin: 0 }
  .toolbar .levels { order: 1; margin-block: 4px 8px }
  .stale-notice { top: 50% }
  .toolbar .muted { display: none }
  .toolbar [role=tablist] { width: 60% }
}

/* With MPPTs there are six levels to unfold to, which share the width of a phone. */
@container preview (max-width: 440px) {
  .toolbar .levels { width: 100% }
  .toolbar .levels button { flex: auto; padding-inline: 0 }
}

/* On a phone the preview comes first, and the page scrolls on to the text. */
@media screen and (max-width: 860px) {
  .app { height: auto }
  .masthead { flex-wrap: wrap; justify-content: space-between; gap: 4px 0 }
  .masthead h1 { width: 100% }
  .masthead button { padding-inline: 8px }
  .preview { height: 78dvh; min-height: 520px }
}

/* A printout has just the totals and the drawing, or the schedule. */
@media print {
  .masthead, .editor, .toolbar, .inspector, .drawing-pane > :not(.drawing), .sides > :not(:has(.preview)) { display: none !important }
  .app, .sides, .sides > *, .preview, .output, .drawing-pane, .drawing, .schedule { display: block; height: auto; overflow: visible }
  .drawing { contain: none }
  .drawing, .diagram * { outline: none }
  .diagram { width: 100%; margin: 0 }

  .pages.replaced { display: none }
  .letterhead, .printout { display: block }
  .letterhead h2 { margin: 0 0 4px; font-size: 18px; overflow-wrap: anywhere }
  .printout table { width: 100%; font-size: 12px }
  .printout tr { break-inside: avoid }
  .printout :is(th, td) { padding: 3px 6px }
  .printout .numeric { text-align: right }
  .printout .name { overflow-wrap: anywhere }

  /* Printers leave out backgrounds, so this is in ink. */
  .stale-notice { position: static; translate: none; background: none; color: var(--ink); font-weight: 700 }
}
