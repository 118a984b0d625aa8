/* The drawing. A downloaded SVG carries this sheet, so it has only what drawing programs can read. */
.diagram { color: #1d2836; font: 11px Inter, system-ui, "Helvetica Neue", Arial, sans-serif }
.diagram .paper, .diagram .body { fill: #fffefb }
.diagram text { fill: currentColor }

.diagram .wire, .diagram .bus, .diagram .symbol { fill: none; stroke: currentColor; stroke-width: 1.5 }
.diagram .wire { stroke-width: 1.1 }
.diagram .bus { stroke-width: 3.5; stroke-linecap: square }
.diagram .heavy { stroke-width: 3 }
.diagram .fine, .diagram .behind { stroke-width: 0.8 }
.diagram .skipping { stroke-dasharray: 1.5 3; stroke-dashoffset: 1.7 }

.diagram .heading { font-size: 10px; font-weight: 600; letter-spacing: 1px; text-transform: uppercase; fill-opacity: 0.65 }
.diagram .tags { font-size: 10px; fill-opacity: 0.7 }
.diagram .own { font-size: 12px; font-weight: 700; fill-opacity: 1 }
.diagram .model { fill-opacity: 0.7 }
.diagram .stamp { font-weight: 700 }
.diagram .gauge { fill: #8a94a3; fill-opacity: 0.3 }
.diagram .used { fill: #2c9463 }

.diagram .is-overloaded { color: #c8231a }
.diagram .is-overloaded .body { fill: #ffe7e2 }
.diagram .is-caution { color: #a35c00 }
.diagram .is-unchecked { color: #5d6b94 }
.diagram .is-unchecked .body, .diagram .is-unchecked .winding { stroke-dasharray: 4 2.5 }
.diagram .reading.is-within { color: #1d2836 }
.diagram .reading.is-overloaded { font-weight: 700 }
.diagram .reading.is-overloaded .used { fill: currentColor }

.diagram .fold rect { fill: #ffd97a }
.diagram .fold text { fill: #1d2836; font-size: 10.5px; font-weight: 700; text-anchor: middle }
.diagram .fold.open { display: none }

.diagram .title-block path { stroke: currentColor; stroke-opacity: 0.25 }
.diagram .title-block .name { font-size: 13px; font-weight: 700 }
