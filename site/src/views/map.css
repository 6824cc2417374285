svg { grid-area: map; width: 190px; margin-inline: auto; cursor: pointer }
.water { fill: #0a1d26; stroke: #31505a; stroke-width: 14 }
path { fill: none; stroke: #2f5c2c; stroke-width: 30; stroke-linecap: round }
.habit-swimmer { fill: #e590bd }
.habit-feeder { fill: #e3b45e }
.habit-alga { fill: #6cc7a0 }
.chosen { stroke: #fff; stroke-width: 50; paint-order: stroke }
.field { fill: #e2c27d14; stroke: var(--brass); stroke-width: 14 }
.rim { fill: none; stroke: var(--brass); stroke-width: 14 }
