<style>
@page { margin: 0 }
text { font: 3.4px sans-serif; fill: #222; white-space: pre }
polyline, .baseline { fill: none }
polyline, polygon { stroke-linejoin: round }
.title { font-size: 6px; font-weight: bold }
.label { text-anchor: middle; dominant-baseline: central }
.leader { stroke: #777; stroke-width: 0.15 }
.wall { stroke: #999; stroke-width: 0.2 }
.post { fill: #222 }
.mark { stroke: #1760a5; stroke-width: 0.5 }
.blue { fill: #1760a5; font-weight: bold }
.baseline { stroke: #1760a5; stroke-width: 0.2; stroke-dasharray: 3 1.5 }
.tape { stroke: #c62828; stroke-width: 0.2 }
.red { fill: #c62828; font-weight: bold }
.masonry { stroke: #d5d5d5; stroke-width: 8 }
.floor { fill: white }
.filler { fill: #ffb366 }
.counter { fill: #f8efdc; stroke: black; stroke-width: 0.35 }
.dimension { stroke: #1760a5; stroke-width: 0.25 }
.orange { fill: #9c3d00; font-weight: bold }
.brown { fill: #6b4a1b; font-style: italic }
.cell, .heading { text-anchor: end }
.heading { font-weight: bold }
.name { font-size: 4.5px; font-weight: bold }
.small { font-size: 2.6px; fill: #567 }
.grid { fill: none; stroke: #8aa5bd; stroke-width: 0.12 }
.join { fill: none; stroke: #1760a5; stroke-width: 0.2 }
.ruler, .tick { stroke: black; stroke-width: 0.2 }
</style>
