.thread, .number, .end, .needle { color: var(--seat); stroke-linecap: round; stroke-linejoin: round }
.thread, .number, .end { fill: none; transition: opacity 0.2s }
.faint { opacity: 0.2 }
.in-front :is(.shade, .floss, .tip) { animation: none }

.shade { stroke: #14121f; stroke-width: 270; stroke-dasharray: 1 2; animation: draw 0.6s ease-out }
.floss { stroke: #fff; stroke-width: 125; stroke-dasharray: 140 220; animation: run 0.9s ease-out }

.tip {
  fill: #fff;
  stroke: #14121f;
  stroke-width: 110;
  paint-order: stroke;
  animation: appear 0.3s 0.5s backwards;
}

.number circle, .hole { fill: currentColor; stroke: #fff; stroke-width: 80 }
.tether path { stroke-dasharray: 0 260 }
.tether { animation: appear 0.4s }

text { fill: #fff; font: 700 580px system-ui, sans-serif; text-anchor: middle }

.steel { animation: prick 0.25s ease-in }

@keyframes draw { from { stroke-dashoffset: 1 } }
@keyframes run { from { stroke-dashoffset: 1900; opacity: 0 } }
@keyframes appear { from { opacity: 0 } }
@keyframes prick { from { translate: 500px -800px; opacity: 0 } }
