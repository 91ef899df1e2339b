.chart {
  container-type: inline-size;
  border: 1px solid #8b7f6f;
  border-radius: 4px;
  padding: 5px;
  background: var(--plate);
  box-shadow: 0 6px 24px #4b3a1a26;
}

.layers { position: relative; width: 100cqw }
svg { display: block; width: 100% }

.place text, .large-name {
  font: italic 16px var(--font-heading);
  text-anchor: middle;
  fill: var(--ink);
  stroke: #f3ecd0b0;
  stroke-width: 4;
  stroke-linejoin: round;
  paint-order: stroke;
}

.place.home text { font: bold 20px var(--font-heading); letter-spacing: .04em }

.halo { fill: transparent; stroke-width: 2.5; transition: fill .2s }
.open .halo { fill: #fff7; stroke: #fff }
.piloted .open .halo { stroke: var(--yours); animation: beckon 1.4s ease-in-out infinite alternate }
.chart .place.pointed .halo { fill: #fffd; stroke: var(--yours); animation: none }

@keyframes beckon { to { stroke-opacity: .45 } }

.place { transition: opacity .6s }
.place.choosable { cursor: pointer }
.place.unknown:not(.open, .pointed) { opacity: .48 }
.place.unknown.stormy:not(.open, .pointed) { opacity: .75 }

.large-name { display: none; font-size: 35px; dominant-baseline: central; stroke: #f3ecd0e0; stroke-width: 8; pointer-events: none }
.large-name.home { font-style: normal; font-weight: bold }

/* Until a small map is zoomed in, the names on the route are written large. */
@container (max-width: 28rem) {
  .distant .large-name { display: block }
  .distant .crowded-out { visibility: hidden }
}
