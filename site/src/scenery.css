.sky { stop-color: light-dark(#c9dfae, #2c4235) }
.mist { stop-color: var(--mist) }
.far-ground { stop-color: light-dark(#bcc98a, #425437) }
.near-ground { stop-color: light-dark(#6f8545, #232e1b) }
.distant { fill: #6f8a66; opacity: 0.14 }
.litter { opacity: 0.45 }
.leaf-0 { fill: light-dark(#3f7040, #1f3d26) }
.leaf-1 { fill: light-dark(#58894a, #2b4f2e) }
.leaf-2 { fill: light-dark(#78a355, #3b6237) }
.leaf-3 { fill: light-dark(#a2bb5f, #557540) }
.canopy { pointer-events: none }
