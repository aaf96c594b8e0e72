@import "stet/look";

@palette { color: #0f6b5c; gray: warm }

:root {
  --font-heading: "Iowan Old Style", "Palatino Linotype", Palatino, Charter, Georgia, serif;
  --tint: color-mix(in srgb, var(--primary) 9%, var(--background));
  --highlight: light-dark(#fdeeb8, #574410);
}

:root:has(:modal) { overflow: hidden }

.brand { font-family: var(--font-heading); font-size: 1.1rem }

/* These boxes space their children with a gap, in place of the look's margins. */
:is(.list-pane, .detail-pane) > header > *, .detail-pane > *, .pair > *, .side-card > *, .named p, .wide-dialog form > :not(footer) { margin-block: 0 }

.tools { flex-wrap: wrap; gap: .1rem }
.tools button { color: var(--muted-foreground) }

/* The list and the detail pane */

.browser { min-width: 0 }
.list-pane, .detail-pane { display: flex; flex-direction: column; box-sizing: border-box }
.list-pane { gap: .75rem; padding: 1.5rem 1.25rem 0 }
.detail-pane { gap: 1.75rem; padding: 1.5rem 2rem 3rem; overflow-wrap: anywhere }
.detail-pane > * { flex: none; max-width: 56rem }
:is(.list-pane, .detail-pane) > header { display: flex; flex-wrap: wrap; align-items: center; gap: .75rem 1rem }
.list-pane h1 { flex: 1; font-size: 1.5rem }
.list-pane h1 small { font: 400 .9rem var(--font-sans); color: var(--muted-foreground) }
.detail-pane hgroup { flex: 1 1 12rem }
.detail-pane h2 { font-family: var(--font-heading); font-size: 1.7rem; line-height: 1.2 }
.detail-pane h3 { margin-bottom: .75rem; font-size: 1.1rem }
.stats { grid-template-columns: repeat(3, auto) }
.list small { white-space: normal }
.back { display: flex; align-items: center; gap: .4rem; text-decoration: none }

@media screen {
  .browser { height: calc(100dvh - var(--look-bars)) }
  .list-pane, .detail-pane { height: 100% }
  .detail-pane { overflow-y: auto }
}

@media (max-width: 600px) {
  .list-pane, .detail-pane { padding: 1rem }
}

.named { display: flex; align-items: center; gap: .75rem; min-width: 0 }
.named > div { flex: 1; min-width: 0; overflow-wrap: anywhere }
.named small { display: block; color: var(--muted-foreground); font-weight: 400 }
.named a, .attached .list a { font-weight: 550; color: inherit; text-decoration: none }
.named a:not(.row-link):hover, .attached .list a:hover { text-decoration: underline }
.square { border-radius: 28% }
.large { width: 3.25rem; height: 3.25rem; font-size: 1.15rem }

.facts { display: grid; grid-template-columns: repeat(auto-fill, minmax(max(9.5rem, 28%), 1fr)); gap: 1rem 1.25rem }
.facts.roomy { grid-template-columns: repeat(auto-fill, minmax(16rem, 1fr)) }
.facts dt { color: var(--muted-foreground); font-size: .8rem; font-weight: 400 }
.facts dd { margin: 0 }
.figure { font-size: 1.3rem; font-weight: 600; font-variant-numeric: tabular-nums }
.attached { display: grid; gap: .75rem; padding-top: .75rem }
.attached > button { justify-self: start }
.amount { min-width: 4.5rem; text-align: end }
.record-buttons { display: flex; flex: none; color: var(--muted-foreground) }
.new-note { display: flex; flex-direction: row; align-items: start; gap: .5rem; max-width: none }
.new-note textarea { flex: 1; min-width: 0; min-height: 2.25rem }
.note { white-space: pre-wrap }

/* Deals */

.stage-lead { --stage: light-dark(#5b6b80, #a5b4c8) }
.stage-qualified { --stage: light-dark(#2563b0, #85b6f2) }
.stage-proposal { --stage: light-dark(#7a4cc0, #c0a2f2) }
.stage-won { --stage: light-dark(#14744a, #6fd3a0) }
.stage-lost { --stage: light-dark(#ad4238, #f09a90) }
.stage { color: var(--stage); background: color-mix(in srgb, var(--stage) 12%, transparent) }
.stages { align-self: start }
.pipeline { display: grid; grid-template-columns: auto 1fr auto; gap: .6rem 1rem }
.pipeline > div { display: grid; grid-column: 1 / -1; grid-template-columns: subgrid; align-items: center }
.pipeline dd { margin: 0; text-align: end }
.track, .track > div { height: .7rem; border-radius: 1rem; background: var(--muted) }
.track > div { background: var(--stage) }

/* Dialogs */

dialog h2 { font-family: var(--font-heading); font-size: 1.4rem; overflow-wrap: anywhere }
.fields { display: grid; grid-template-columns: repeat(2, minmax(0, 1fr)); gap: .9rem 1rem }
.fields > :first-child { grid-column: 1 / -1 }
.wide-dialog { width: min(52rem, 100vw - 1rem); max-width: none; padding-bottom: 0; scroll-padding-bottom: 5rem }
.wide-dialog form { max-width: none; gap: .85rem; overflow-wrap: anywhere }
.wide-dialog h2 + .muted { margin-top: -.6rem }
.wide-dialog footer { position: sticky; bottom: 0; margin: 0; padding-block: .85rem; background: var(--popover) }
.wide-dialog footer label { flex: 1 1 18rem; align-self: center }
.dialog-search { width: 100% }
dialog:has(.dialog-search), dialog.move { width: 36rem; max-height: calc(88dvh - 1rem); margin-top: 12vh }
dialog [role=listbox] { max-height: min(22rem, 50vh); overflow-y: auto }
.move [role=option] { white-space: normal }
.file-jobs li { flex-wrap: wrap }
.file-jobs li > div { flex: 1 1 12rem }
.named .sample { display: -webkit-box; -webkit-box-orient: vertical; -webkit-line-clamp: 2; overflow: hidden }
.sheet-columns .wrap { min-width: 0 }
.outcome:focus { outline: none }
.column-problem { flex: 1 1 18rem; align-self: center }
.left-out ul { margin: .25rem 0 0; padding-inline-start: 1.1rem }

/* Choosing between two companies, in a merge or a split */

.picker { display: grid; grid-template-columns: 5.5rem repeat(2, minmax(0, 1fr)); gap: .4rem .6rem }
.questions { grid-template-columns: minmax(0, 1.7fr) repeat(2, minmax(0, 1fr)) }
.gets { font-weight: 600 }
.picker-row { display: grid; grid-column: 1 / -1; grid-template-columns: subgrid; align-items: center }
.picker-row > .named { padding-bottom: .4rem }
.choice, .agreed {
  display: flex;
  align-items: center;
  align-self: stretch;
  gap: .6rem;
  padding: .5rem .75rem;
  border: 1px solid var(--border);
  border-radius: var(--radius);
  font-weight: 400;
}
.choice { width: auto; color: var(--muted-foreground); cursor: pointer; transition: background .12s }
.choice small { display: block }
.choice input { flex: none; margin: 0 }
.choice:hover { background: var(--muted) }
.choice:has(:checked) { border-color: var(--primary); background: var(--tint); color: var(--foreground) }
.agreed { grid-column: span 2; border-style: dashed }
.agreed small { margin-inline-start: auto; color: var(--muted-foreground) }
.outcome { padding: .85rem 1rem; border-radius: var(--radius); background: var(--muted) }

@media (max-width: 600px) {
  .wide-dialog .picker { grid-template-columns: repeat(2, minmax(0, 1fr)) }
  .picker-row > :first-child { grid-column: 1 / -1; margin: .3rem 0 .2rem }
  .choice { padding-inline: .5rem; gap: .4rem }
}

/* Duplicates */

mark { padding: .05em .3em; margin-inline: -.3em; border-radius: .25em; background: var(--highlight); color: inherit; box-decoration-break: clone }
.count { margin-inline-start: auto }
.flag { font-size: .68rem }
.pair { display: grid; gap: .85rem }
.sides { display: grid; grid-template-columns: repeat(auto-fit, minmax(min(17rem, 100%), 1fr)); gap: .75rem }
.side-card { display: grid; align-content: start; gap: .75rem; padding: .9rem 1rem; border-radius: var(--radius); background: var(--muted) }
.side-card dl { display: grid; grid-template-columns: auto minmax(0, 1fr); gap: .25rem 1rem; overflow-wrap: anywhere }
.side-card dt { color: var(--muted-foreground); font: inherit }
.side-card dd { margin: 0 }
.reasons { display: grid; gap: .35rem; padding: 0 .3em; list-style: none }
.reasons mark { margin-inline-end: .3em; font-weight: 600 }
.passed-over { overflow-wrap: anywhere }
.notices { display: grid; gap: .5rem }
.notices:not(:has(.notice)) { display: none }
.notice { flex-wrap: wrap; padding: .6rem .9rem; border-radius: var(--radius); background: var(--tint) }
.notice > div { flex: 1 1 13rem }
.notice > .row { flex: none; gap: .25rem }
.notice button:not(.ghost) { border: 1px solid var(--border); background: var(--card) }
.suspect, .top-duplicates { background: color-mix(in srgb, var(--highlight) 45%, var(--background)) }
.top-duplicates { padding: 1rem 1.25rem .4rem; border-radius: var(--radius) }
.top-duplicates h3 { margin: 0 }
