svg { position: absolute; inset: 0; width: 100%; height: 100%; font-size: 17px; pointer-events: none }
text { text-anchor: middle; stroke: #020a0fcc; stroke-width: 4px; stroke-linejoin: round; paint-order: stroke }
.scale { fill: #e9f1ee }

@media (max-width: 620px) {
  svg { font-size: 28px }
}
