<style>
text { font: 14px Helvetica, Arial, sans-serif; fill: #2b2f36; text-anchor: middle }
.name { font-size: 24px; font-weight: bold; fill: currentColor; clip-path: url(#name-room) }
.note { font-size: 12px; fill: #666c76 }
.setup { font-size: 14px; font-weight: bold; fill: currentColor }
.verdict { font-size: 20px; font-weight: bold; fill: #d22f27 }
.teal { color: #3f8f9b }
.violet { color: #7a6bb5 }
.green { color: #5f9452 }
.rose { color: #b3708f }
.page { fill: #e9e5dc }
.card { fill: #fdfcf8 }
.floor { stroke: #2b2f36; stroke-width: 2 }
.flesh { fill: currentColor }
.foot, .bar, .eye { fill: #2b2f36 }
.wedge { fill: #c98f4e }
.arm { fill: none; stroke: currentColor; stroke-width: 5.6; stroke-linecap: round; stroke-linejoin: round }
.arm.edge { stroke: #2b2f36; stroke-opacity: .3; stroke-width: 7 }
.plate { fill: #2b2f36; fill-opacity: .1; stroke: #2b2f36; stroke-opacity: .5; stroke-width: .8 }
.bone { stroke: #fdfcf8; stroke-width: 1.6; stroke-linecap: round }
.joint { fill: #fdfcf8; stroke: #2b2f36; stroke-width: .6 }
.ring { fill: none; stroke: #f0372d }
.ring.bold { stroke-width: 3.4 }
.ring.faint { stroke-width: 1 }
.plumb { stroke: #2b2f36; stroke-opacity: .55; stroke-width: .4; stroke-dasharray: 1.5 1.5 }
.goal { stroke: #2b2f36 }
.outcome .lead { font-weight: bold }
.outcome text { font-size: 13px }
.weight { fill: #fdfcf8; stroke: #2b2f36; stroke-width: .5 }
.ink { fill: #2b2f36 }
.trail { fill: none; stroke: #d6249f; stroke-width: 1.3; stroke-linejoin: round }
.trail.ahead { stroke-opacity: .2 }
.hip { color: #f59b00 }
.knee { color: #19a9f5 }
.lever line { stroke: currentColor; stroke-width: 1.8; stroke-linecap: round }
.lever path { fill: currentColor; stroke: #2b2f36; stroke-width: .3 }
.bend { color: #7d848f }
.limiting { color: #d22f27 }
.gauge text { font-size: 13px }
.gauge .label { text-anchor: end }
.gauge .reading { text-anchor: start }
.limiting text { font-weight: bold; fill: currentColor }
.track { fill: #e9e5dc }
.fill { fill: currentColor }
.legend text { font-size: 13px; text-anchor: start }
</style>
