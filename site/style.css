@import "stet/look";

@palette { color: #2f6b46; gray: warm }

:root {
  --font-heading: "Iowan Old Style", "Palatino Linotype", Palatino, Charter, Georgia, serif;
  --paper: light-dark(#f3efe3, #151914);
  --panel: light-dark(#fffdf7, #1e241d);
  --edge: light-dark(#ddd6c2, #353e33);
  --ink: light-dark(#22291f, #e9ebe0);
  --moss: light-dark(#2f6b46, #8fcf9f);
  /* A candidate is flagging-tape orange, a tape is yellow, the tree to measure next is blue, and a new tree is purple. */
  --flag: light-dark(#cf4a17, #ff8c5a);
  --tape: #f5c431;
  --tape-line: light-dark(#a97c00, #f5c431);
  --next: light-dark(#1c62c4, #82b6ff);
  --new: light-dark(#8a2fb0, #dba1f5);
}

html, body { background: var(--paper); color: var(--ink) }
h1, h2, h3, p { margin: 0 }
h2 { font-size: 1.15rem }

.app { max-width: 100rem; margin-inline: auto; padding: 0 clamp(0.6rem, 2vw, 1.5rem) 3rem }
.masthead { display: flex; flex-wrap: wrap; gap: 0.5rem 2rem; align-items: center; justify-content: space-between; padding-block: 0.9rem }
.masthead hgroup { display: flex; flex-wrap: wrap; gap: 0 1rem; align-items: baseline }
.masthead h1 { font-size: 1.6rem; color: var(--moss) }
.masthead h1 svg { margin-inline-end: 0.4rem }

[role=tabpanel] { margin: 0; padding: 0 }
.panel { background: var(--panel); border: 1px solid var(--edge); border-radius: 0.75rem }
.hint { color: var(--muted-foreground); font-size: 0.85rem }

/* A neighbor's letter. */
.letter { display: inline-grid; place-items: center; flex: none; width: 1.7em; height: 1.7em; border-radius: 50%; background: var(--tape); color: #2b2200; font-size: 0.85em; font-weight: 700 }

/* A stamped aluminum tag, with its nail. */
.tag { display: inline-block; padding: 0.2em 0.6em 0.2em 1.25em; border: 1px solid #8e979c; border-radius: 1em; color: #22282c; font: 700 1rem/1.3 ui-monospace, monospace;
  background: radial-gradient(circle at 0.65em 50%, #4b5256 0.16em, transparent 0.2em), linear-gradient(150deg, #fafcfd, #c5cdd2 70%, #e4e9ec) }

/* The screen's layout */
.identify { display: grid; gap: 1rem; align-items: start; grid-template-columns: 21rem minmax(0, 1fr) 22rem }

/* The field sheet */
.entry { display: grid; gap: 0.6rem }
.sheet { display: grid; min-width: 0; margin: 0; gap: 0.6rem; padding: 1rem }
.sheet label { font-size: 0.82rem; gap: 0.15rem 0.5rem }
.fields { display: grid; grid-template-columns: minmax(0, 4fr) minmax(0, 5fr); gap: 0.5rem }
.fields + h2 { margin-top: 0.6rem }
.fields input, .fields select { width: 100%; min-width: 0 }
.fields .whole, .problem { grid-column: 1 / -1 }
.problem { font-size: 0.8rem }
.neighbors { display: grid; gap: 0.6rem; outline: none }
.neighbor { display: grid; grid-template-columns: 1.8rem 1fr; grid-template-rows: auto 1fr; gap: 0.15rem 0.5rem; place-items: start center; padding-top: 0.6rem; border-top: 1px dashed var(--edge) }
.neighbor .fields { grid-area: 1 / 2 / 3; width: 100% }
.tolerances { margin-top: 0.4rem; border-bottom: 0 }
.tolerances b { float: right }

/* The findings */
.findings, .shortlist { display: grid; gap: 0.75rem }
.verdict { display: grid; gap: 0.3rem; padding: 1rem; border-radius: 0.75rem; background: #2a382b; color: #f1f3e8 }
.verdict h2 { font-size: 1.55rem; color: inherit }
.verdict button { margin-top: 0.5rem; background: var(--tape); color: #2b2200; font-weight: 700 }
.verdict.settled { background: #256b41 }
.verdict.unmatched { background: #80421a }
.left-out { color: #ffe28a }

.candidates { display: grid; grid-template-columns: repeat(auto-fill, minmax(14.5rem, 1fr)); gap: 0.75rem; margin: 0; padding: 0; list-style: none }
.candidate { display: flex; flex-direction: column; gap: 0.5rem; margin: 0; padding: 0.7rem; background: var(--panel); border: 1px solid var(--edge); border-radius: 0.75rem }
.candidate header { display: flex; gap: 0.5rem; align-items: center }
.candidate header p { display: grid; font-size: 0.88rem; line-height: 1.25 }
.candidate small { color: var(--muted-foreground); font-size: 0.76rem }
.matches { display: grid; gap: 0.2rem; margin: 0; padding: 0; font-size: 0.85rem; font-variant-numeric: tabular-nums }
.matches li { display: flex; gap: 0.5rem; align-items: center; margin: 0 }
.matches small { margin-inline-start: auto }

/* The map and the sketches */
.pictures { display: grid; gap: 1rem }
.pictures .panel { overflow: hidden }
.pictures .panel > header { display: flex; flex-wrap: wrap; gap: 0.4rem 1rem; align-items: center; justify-content: space-between; padding: 0.55rem 0.9rem }
.map svg[role=img] { display: block; width: 100% }
.quadrat { fill: light-dark(#eef1dd, #232d21); stroke: light-dark(#cdd3b3, #3a4836) }
.quadrat-name { font-size: 10px }
.quadrat-name, .scale text { fill: var(--muted-foreground) }
.scale rect { fill: var(--panel) }
.scale path { fill: none; stroke: var(--muted-foreground); vector-effect: non-scaling-stroke }
.burn { fill: #9a6b3f; opacity: 0.14 }
.brook { fill: none; stroke: light-dark(#9cc9dc, #35637a); stroke-linejoin: round }
.found-stems { fill: light-dark(#a9c795, #47653f) }
.missing-stems, .bystander { fill: light-dark(#5c6f59, #9aab93) }
.new-stems { fill: var(--new) }
.marker { fill: var(--flag); stroke: var(--flag); stroke-opacity: 0.3; stroke-width: 8 }
.stem-name { text-anchor: middle; fill: var(--muted-foreground); stroke: var(--panel); stroke-opacity: 0.6; stroke-width: 3; stroke-linejoin: round; paint-order: stroke }
.stem-name.marked { font-weight: 700; fill: var(--flag); stroke-opacity: 1; stroke-width: 4 }
.tape-ring { fill: none; stroke: var(--tape); stroke-opacity: 0.3 }
.tape-line { stroke: var(--tape-line); stroke-width: 1.5 }
.letter-mark circle { fill: var(--tape); stroke: #6d5300 }
.letter-mark text { font-size: 10px; font-weight: 700; text-anchor: middle; fill: #2b2200 }
.candidate .sketch { display: block; width: 100%; height: auto; max-height: 13rem }
.candidate:has([aria-pressed=true]) { border-color: var(--flag); box-shadow: 0 0 0 1px var(--flag) }

/* The zoom buttons go beside the legend, where they can't hide a candidate. */
.map .zoomable-buttons { inset-block: calc(100% + 0.45rem) auto }
.legend { display: flex; flex-wrap: wrap; gap: 0.1rem 1rem; margin: 0; min-height: 3rem; align-content: center; padding: 0.5rem 8rem 0.5rem 0.9rem; list-style: none; color: var(--muted-foreground); font-size: 0.78rem }
.legend li { margin: 0 }
.legend li::before { content: ""; display: inline-block; width: 0.8em; height: 0.8em; margin-inline-end: 0.35em; border-radius: 50% }
.legend .is-candidate::before { background: var(--flag) }
.legend .is-missing::before { background: light-dark(#5c6f59, #9aab93) }
.legend .is-found::before { background: light-dark(#a9c795, #47653f) }
.legend .is-new::before { border-radius: 0; background: var(--new); rotate: 45deg; scale: 0.8 }
.legend .is-burn::before { background: #9a6b3f44 }
.legend .is-ring::before { border: 2px solid var(--tape) }

/* The neighbor to measure next */
.findings .panel { display: grid; gap: 0.5rem; padding: 1rem }
.eyebrow { display: flex; gap: 0.4rem; align-items: center; color: var(--next); font-size: 0.85rem; font-weight: 700 }
.forecasts { display: grid; gap: 0.3rem; margin: 0.2rem 0; padding: 0; font-size: 0.85rem; font-variant-numeric: tabular-nums }
.forecasts li { display: grid; grid-template-columns: 5.6em 1fr 3.7em; gap: 0 0.4rem; align-items: center; margin: 0; white-space: nowrap }
.expected { grid-column: 2 / -1; font-size: 0.76rem; color: var(--muted-foreground) }
.depends { grid-column: 2 / -1; white-space: normal }
.forecasts b { text-align: end }
.tape { display: block; height: 0.9rem; border-inline-end: 2px solid var(--flag); background: repeating-linear-gradient(90deg, #0008 0 1px, transparent 1px 6px) top / 100% 35% no-repeat, var(--tape) }
.next-mark { fill: none; stroke: var(--next) }
.legend .is-next::before { border: 2px solid var(--next) }

/* When nothing fits */
.no-match h3 { font-size: 0.95rem }
.doubts { margin: 0; padding-inline-start: 1.2rem }
.doubts li + li { margin-top: 0.5rem }
.doubts p { text-wrap: wrap }
.doubts .which { display: inline-block }
.doubts button { margin-top: 0.3rem }
.whereabouts { font-weight: 600 }
.place-mark { fill: none; stroke: var(--new) }
.legend .is-place::before { border: 2px solid var(--new); background: linear-gradient(var(--new) 0 0) center / 2px 100% no-repeat, linear-gradient(var(--new) 0 0) center / 100% 2px no-repeat }

/* A trunk that has been recorded */
.outcome { justify-items: center; text-align: center; outline: none }
.outcome .tag { margin-block: 0.8rem; font-size: 2.6rem; box-shadow: 0 4px 10px #0003; transform-origin: 0.65em 50% }
@media (prefers-reduced-motion: no-preference) { .outcome .tag { animation: swing 1.4s ease-out } }
@keyframes swing { 0% { rotate: 35deg } 35% { rotate: -14deg } 65% { rotate: 6deg } }

/* The register */
.register tr { --row-background: var(--panel) }
.register { display: grid; grid-template-columns: minmax(0, 1fr); gap: 1rem; padding: 1rem }
.register td button + button { margin-inline-start: 0.4rem }
.place-form .sheet { padding: 0 }

/* When the saved census can't be read */
.unreadable { display: grid; gap: 0.75rem; max-width: 36rem; margin: 2rem auto; padding: 1.25rem }

/* The findings stay in sight on a screen that has room for them. */
@media (width > 76rem) and (height > 44rem) {
  .findings { position: sticky; top: 1rem }
}

@media (width <= 76rem) {
  .identify { grid-template: auto auto 1fr / 21rem minmax(0, 1fr) }
  .entry { display: contents }
  .pictures { grid-area: 1 / 2 / 4 }
  .identify:has(.scene) .sheet { order: 1 }
}

/* On a phone, the findings come straight after whatever the measurements are made with. */
@media (width <= 48rem) {
  .identify { grid-template: none / minmax(0, 1fr); gap: 0.75rem }
  .pictures { display: contents }
  .map, .shortlist { order: 1 }
  .legend { padding-inline-end: 9.5rem }
}
