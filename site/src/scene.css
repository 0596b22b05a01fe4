.scene { --mist: light-dark(#f0efcb, #55684f) }
h2 { margin-inline-end: auto }
label { display: flex; gap: 0.5rem; align-items: center; font-size: 0.82rem; white-space: nowrap }
input { width: 7rem }
/* A narrow screen crops the sides, and walking around brings those trees into view. */
svg { display: block; width: 100%; min-height: 16rem; user-select: none }
text { font-size: 11px; font-weight: 700; text-anchor: middle; fill: #22282c }

.sky { stop-color: light-dark(#c9dfae, #2c4235) }
.mist { stop-color: var(--mist) }
.far-ground { stop-color: light-dark(#bcc98a, #425437) }
.near-ground { stop-color: light-dark(#6f8545, #232e1b) }
.distant { fill: #6f8a66; opacity: 0.14 }
.litter { opacity: 0.45 }
.leaf-0 { fill: light-dark(#3f7040, #1f3d26) }
.leaf-1 { fill: light-dark(#58894a, #2b4f2e) }
.leaf-2 { fill: light-dark(#78a355, #3b6237) }
.leaf-3 { fill: light-dark(#a2bb5f, #557540) }
.canopy, .run-tape { pointer-events: none }

.red_maple { --bark: #857468 }
.sugar_maple { --bark: #8d7c60 }
.red_oak { --bark: #5f5046 }
.white_oak { --bark: #a89b85 }
.yellow_birch { --bark: #c4a562 }
.paper_birch { --bark: #f3efe4 }
.beech { --bark: #a2a8a8 }
.hemlock { --bark: #7b4c38 }
.white_pine { --bark: #574a3c }
.wood { fill: var(--bark) }
.furrows { fill: none; stroke: #20140c; stroke-opacity: 0.35; stroke-dasharray: 19 5 9 7 27 4 }
.bands { fill: none; stroke: #20140c; stroke-opacity: 0.55; stroke-dasharray: 1.5 15 2.5 22 1 9 }
.beech .bands { stroke-opacity: 0.12 }
.shade { opacity: 0.17 }
.haze { fill: var(--mist) }
.foot { fill: #1c2a1230; stroke-width: 2.5 }
.ribbon { fill: none; stroke-width: 5; stroke-linejoin: round }
.plate rect { fill: #e9eef1; stroke: #6c767c }

.tree { cursor: pointer; outline: none }
.tree:is(:hover, :focus-visible) .wood { stroke: var(--tape); stroke-width: 5; paint-order: stroke }
.next :is(.foot, .ribbon) { stroke: var(--next) }
.subject :is(.foot, .ribbon) { stroke: #f0621f }
.query { fill: #d94f14; stroke: white; stroke-width: 2 }
.query-mark { font-size: 22px; fill: white }

.run-tape path { fill: none; stroke: var(--tape); stroke-width: 3; stroke-linecap: round; filter: drop-shadow(0 1px 0 #5c4500) }
.run-tape circle { fill: var(--tape); stroke: #6d5300 }
