.scene { --mist: light-dark(#f0efcb, #55684f) }
h2 { margin-inline-end: auto }
label { display: flex; gap: 0.5rem; align-items: center; font-size: 0.82rem; white-space: nowrap }
p { padding: 0.5rem 0.9rem }
b { color: var(--ink) }
input { width: 7rem }
/* A narrow screen crops the sides, and walking around brings those trees into view. */
svg { display: block; width: 100%; min-height: 16rem; user-select: none }
text { font-size: 11px; font-weight: 700; text-anchor: middle; fill: #22282c }

.red_maple { --bark: #857468 }
.sugar_maple { --bark: #8d7c60 }
.red_oak { --bark: #5f5046 }
.white_oak { --bark: #a89b85 }
.yellow_birch { --bark: #c4a562 }
.paper_birch { --bark: #f3efe4 }
.beech { --bark: #a2a8a8 }
.hemlock { --bark: #7b4c38 }
.white_pine { --bark: #574a3c }
.wood { fill: var(--bark) }
.furrows { fill: none; stroke: #20140c; stroke-opacity: 0.35; stroke-dasharray: 19 5 9 7 27 4 }
.bands { fill: none; stroke: #20140c; stroke-opacity: 0.55; stroke-dasharray: 1.5 15 2.5 22 1 9 }
.beech .bands { stroke-opacity: 0.12 }
.shade { opacity: 0.17 }
.haze { fill: var(--mist) }
.foot { fill: #1c2a1230; stroke-width: 2.5 }
.ribbon { fill: none; stroke-width: 5; stroke-linejoin: round }
.plate rect { fill: #e9eef1; stroke: #6c767c }

.tree { cursor: pointer; outline: none }
.tree:is(:hover, :focus-visible) .wood { stroke: var(--tape); stroke-width: 5; paint-order: stroke }
.next :is(.foot, .ribbon) { stroke: var(--next) }
.subject :is(.foot, .ribbon) { stroke: #f0621f }
.pin { cursor: pointer }
.pin path { fill: #1c62c4; stroke: white }
.pin text { font-size: 12px; fill: white }
.query { fill: #d94f14; stroke: white; stroke-width: 2 }
.query-mark { font-size: 22px; fill: white }

.run-tape { pointer-events: none }
.run-tape path { fill: none; stroke: var(--tape); stroke-width: 3; stroke-linecap: round; filter: drop-shadow(0 1px 0 #5c4500) }
.run-tape circle { fill: var(--tape); stroke: #6d5300 }
