.chart {
  border: 1px solid #8b7f6f;
  border-radius: 4px;
  padding: 5px;
  background: var(--plate);
  box-shadow: 0 6px 24px #4b3a1a26;
}

svg { display: block; width: 100% }

.place text {
  font: italic 16px var(--font-heading);
  text-anchor: middle;
  fill: var(--ink);
  stroke: #f3ecd0b0;
  stroke-width: 4;
  stroke-linejoin: round;
  paint-order: stroke;
}

.place.home text { font: bold 20px var(--font-heading); letter-spacing: .04em }
