/* Each pose has its own skin, and a cuff has the color of the finger that it grows from. */
.pose-high_five { --skin: #ffc59e }
.pose-thumbs_up { --skin: #ffd95e }
.pose-peace { --skin: #9fe0b4 }
.pose-good_luck { --skin: #62bf72 }
.pose-point { --skin: #92cbf7 }
.pose-promise { --skin: #ffa3c4 }
.pose-okay { --skin: #c7adf7 }
.pose-horns { --skin: #f9776a }
.pose-fist { --skin: #c98f62 }
.pose-love_you { --skin: #f092e4 }
.pose-shaka { --skin: #58d5d0 }
.pose-vulcan { --skin: #8c9ff9 }
.pose-teacup { --skin: #fff1dc }
.pose-three { --skin: #ffa74f }
.pose-four { --skin: #cfe272 }
.pose-waiter { --skin: #c3d9e6 }
.pose-pinch { --skin: #e3a49a }
.pose-beckon { --skin: #b984e0 }

[data-finger="thumb"] { --finger: #d83f35 }
[data-finger="index"] { --finger: #b86a00 }
[data-finger="middle"] { --finger: #1c8551 }
[data-finger="ring"] { --finger: #2673d4 }
[data-finger="little"] { --finger: #a245c4 }

.definitions { position: absolute; width: 0; height: 0 }
use { stroke-linecap: round; stroke-linejoin: round }

.palm { fill: var(--skin) }
.palm-edge { fill: none; stroke: var(--ink); stroke-width: 7 }
.palm-shade { fill: #5a1e3c1a }
.finger { fill: none; stroke: var(--skin); stroke-width: 24 }
.finger-edge { fill: none; stroke: var(--ink); stroke-width: 31 }
.crease { fill: none; stroke: #46192d4d; stroke-width: 2 }
.nail { fill: #ffffff8c }
.cuff { fill: var(--finger, #fbf3e1); stroke: var(--ink); stroke-width: 3.5 }
.ribbing { fill: none; stroke: #241a2e4d; stroke-width: 2.5 }

.portrait { width: 3rem; height: 3rem; flex: none; overflow: visible }

.sleeve { fill: #d8503f; stroke: var(--ink); stroke-width: 3.5 }
.stripes { fill: none; stroke: #a8342e; stroke-width: 13 }

.drawn-bead circle { fill: var(--finger) }
.drawn-bead text { fill: white; font: 700 9px var(--font-sans); text-anchor: middle }

.trinket { stroke: var(--ink); stroke-width: 3 }
.dimples { stroke: #7c8ca3; stroke-width: 3.5; stroke-dasharray: 0 8 }
.features { stroke-width: 7 }
.facets { fill: none; stroke-width: 1.2 }
.hoop { fill: none; stroke: #ffc629; stroke-width: 8 }
.hoop-edge { fill: none; stroke: var(--ink); stroke-width: 15 }
