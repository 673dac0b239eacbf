<style>
svg { font-family: "Helvetica Neue", Arial, "Liberation Sans", sans-serif }
path { stroke-linejoin: round; stroke-linecap: round }
.mat { fill: #24504c }
.grid { fill: none; stroke: #fff; stroke-opacity: .09 }
.ruler { fill: #8fb8b0; font-size: 11px; text-anchor: middle }
.paper { stroke: #33302b; stroke-width: 1.1 }
.shadow { fill: #000; opacity: .2 }
.crease { fill: none; stroke-width: 2 }
.valley { stroke: #1565d8; stroke-dasharray: 7 6 }
.mountain { stroke: #c2255c; stroke-dasharray: 11 5 .1 5 }
.tint { fill: #123; opacity: .13 }
.halo { fill: none; stroke: #fff; stroke-opacity: .85; stroke-width: 5 }
.arrow, .cut { fill: none; stroke: #22201c; stroke-width: 2 }
.over { fill: #22201c }
.behind { fill: #fff }
.cut { stroke-dasharray: 3 5 }
.obstacle { fill: url(#stripes); stroke: #ff2d20; stroke-width: 2.5; animation: pulse .7s infinite alternate }
@keyframes pulse { to { fill-opacity: .6 } }
.obstacle-edge { fill: none; stroke: #fff; stroke-width: 7 }
.stripe { fill: #ff2d20 }
.stripe-edge { fill: #fff }
.rip { fill: none; stroke: #ff2d20; stroke-width: 9 }
.rip-edge { fill: none; stroke: #1a0503; stroke-width: 17 }
.dot { fill: #a838f0; stroke: #fff; stroke-width: 1.5 }
.ring, .rim { display: none; fill: none; stroke: #a838f0; stroke-width: 1.8 }
.rim { stroke: #fff; stroke-width: 3.8 }
.hollow .dot { display: none }
.hollow .ring, .hollow .rim { display: inline }
.leader { stroke: #8a857a; stroke-width: 1.2 }
text.mark { font: bold 15px Menlo, Consolas, "Liberation Mono", monospace; text-anchor: middle; fill: #22201c; stroke: #fff; stroke-width: 3.5; stroke-linejoin: round; paint-order: stroke }
text.hollow { font-style: italic; fill: #4a463e }
.card { fill: #2b2925 }
.board { fill: #faf6ee }
.title { font-family: Georgia, "Liberation Serif", serif; font-weight: bold }
.heading { fill: #24706a; font-size: 13px; font-weight: bold; letter-spacing: 1.5px; text-transform: uppercase }
.detail, .label { fill: #6b655a }
.label { font-size: 13px }
.warning .heading, .warning .detail { fill: #c81e14 }
</style>
