svg { position: absolute; inset: 0; width: 100%; height: 100%; font-size: 17px; pointer-events: none }
text { text-anchor: middle; stroke: #020a0fcc; stroke-width: 4px; stroke-linejoin: round; paint-order: stroke }
.scale { fill: #e9f1ee }
.ruler { fill: #fff; font-size: 1.15em; font-weight: 600 }
.ruler line { stroke: #fff; stroke-width: 2 }
.ruler path { stroke: #fffc; stroke-width: 1.5 }
.name { fill: var(--brass); font: italic 1.3em var(--font-heading) }
.name circle { fill: none; stroke: #e2c27d88; stroke-dasharray: 2 7; stroke-width: 1.5 }

@media (max-width: 620px) {
  svg { font-size: 28px }
}
