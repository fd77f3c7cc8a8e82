.picture { display: block; width: 100%; height: auto; margin-block: auto; font-size: 13px; user-select: none; }
.picture.pointing { cursor: pointer; }

text { fill: #eef1fa; font-variant-numeric: tabular-nums; }
.name, .count { font-weight: 600; }
.note, .axis text { fill: var(--stage-muted); font-size: 12px; }
.lane .small { font-size: 10px; }
.lane .fitted { font-size: 11px; }

.dots path { fill: none; stroke: var(--ink); stroke-linecap: round; }
.dots .trail { stroke-opacity: 0.25; }
.dots .halo { stroke-opacity: 0.38; }
.dots .dropped { stroke-opacity: 0.8; }
.dots .dash { stroke: #eef1fa; stroke-linecap: butt; }
.dots .dim { stroke-opacity: 0.17; }

.axis line { stroke: #ffffff17; }
.axis text, .count { text-anchor: end; }
.lane text, .bar text { text-anchor: middle; }
.lane .slanted { text-anchor: end; dominant-baseline: central; }

.tray { transition: opacity 0.3s; }
.tray.to-come { opacity: 0.6; }
.tray rect { fill: #ffffff0a; stroke: #ffffff26; }
.tray.to-come rect { fill: none; stroke-dasharray: 4 4; }

.bar rect { fill: var(--ink); fill-opacity: 0.5; }
.bar .figure { font-weight: 650; }

.bar .was { fill: var(--stage-muted); }
.bar line { stroke: #eef1fa; stroke-opacity: 0.75; stroke-dasharray: 4 3; }
