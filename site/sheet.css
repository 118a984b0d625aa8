/* The drawing. A downloaded SVG carries this sheet, so it has only what drawing programs can read. */
.sheet { color: #1d2836; font: 11px Inter, system-ui, "Helvetica Neue", Arial, sans-serif }
.sheet .paper, .sheet .body { fill: #fffefb }
.sheet text { fill: currentColor }

.sheet .wire, .sheet .bus, .sheet .symbol { fill: none; stroke: currentColor; stroke-width: 1.5 }
.sheet .wire { stroke-width: 1.1 }
.sheet .bus { stroke-width: 3.5; stroke-linecap: square }
.sheet .heavy { stroke-width: 3 }
.sheet .fine, .sheet .behind { stroke-width: 0.8 }
.sheet .skipping { stroke-dasharray: 1.5 3; stroke-dashoffset: 1.7 }

.sheet .heading { font-size: 10px; font-weight: 600; letter-spacing: 1px; text-transform: uppercase; fill-opacity: 0.65 }
.sheet .tags { font-size: 10px; fill-opacity: 0.7 }
.sheet .own { font-size: 12px; font-weight: 700; fill-opacity: 1 }
.sheet .model { fill-opacity: 0.7 }
.sheet .stamp { font-weight: 700 }
.sheet .gauge { fill: #8a94a3; fill-opacity: 0.3 }
.sheet .used { fill: #2c9463 }

.sheet .is-overloaded { color: #c8231a }
.sheet .is-overloaded .body { fill: #ffe7e2 }
.sheet .is-caution { color: #a35c00 }
.sheet .is-unchecked { color: #5d6b94 }
.sheet .is-unchecked .body, .sheet .is-unchecked .winding { stroke-dasharray: 4 2.5 }
.sheet .reading.is-within { color: #1d2836 }
.sheet .reading.is-overloaded { font-weight: 700 }
.sheet .reading.is-overloaded .used { fill: currentColor }

.sheet .fold rect { fill: #ffd97a }
.sheet .fold text { fill: #1d2836; font-size: 10.5px; font-weight: 700; text-anchor: middle }
.sheet .fold.open { display: none }

.sheet .title-block path { stroke: currentColor; stroke-opacity: 0.25 }
.sheet .title-block .name { font-size: 13px; font-weight: 700 }
