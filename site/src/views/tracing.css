text { fill: var(--stage); text-anchor: middle; }
.title, .detail { font-size: 12px; }
.number { font-weight: 650; dominant-baseline: central; }
.title { font-weight: 650; }
rect, .origin { fill: #fff; }
.ring { fill: none; stroke: #fff; stroke-width: 2; }
polyline { fill: none; stroke: #fff; stroke-width: 1.5; stroke-linejoin: round; stroke-dasharray: 5 4; }
polyline.casing { stroke: var(--stage); stroke-width: 5; stroke-opacity: 0.75; stroke-dasharray: none; }
