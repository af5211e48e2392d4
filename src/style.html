<style>
text { font: 11px "DejaVu Sans Mono", Menlo, Consolas, monospace; fill: #27303b; white-space: pre }
.page { fill: #fffefb }
.title { font-size: 20px; font-weight: bold }
.heading { font-size: 14px; font-weight: bold }
.columns { fill: #66707d }
.panel { fill: #fff; stroke: #d5d9df }
.grid { fill: #f2f3f5 }
.guide { fill: #fffefb }
.plain { fill: #b3bdca }
.involved { fill: #4a5a70 }
.suspect { fill: #f2a92e }
.likeliest { fill: #cf2a27 }
.route { fill-opacity: 0.11 }
.faulty { fill: #27303b }
.good { fill: #c9ebcb }
.cell:hover { stroke: #000; stroke-width: 2 }
.stage0 { fill: #3d6ea5 }
.stage1 { fill: #7a5aa6 }
.stage2 { fill: #22808a }
.stage3 { fill: #7d7230 }
.stage4 { fill: #5a6675 }
.stage5 { fill: #9c5590 }
.pale { fill-opacity: 0.16 }
.stage-name, .on-likeliest, .on-faulty { fill: #fff; font-weight: bold }
.on-good { fill: #17542a }
.borrowed { font-style: italic }
</style>
