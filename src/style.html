<style>
text { font: 11px "DejaVu Sans Mono", Menlo, Consolas, monospace; fill: #27303b }
.page { fill: #fffefb }
.title { font-size: 20px; font-weight: bold }
.grid { fill: #f2f3f5 }
.guide { fill: #fffefb }
.cell { fill: #4a5a70 }
.cell:hover { stroke: #000; stroke-width: 2 }
.stage0 { fill: #3d6ea5 }
.stage1 { fill: #7a5aa6 }
.stage2 { fill: #22808a }
.stage3 { fill: #7d7230 }
.stage4 { fill: #5a6675 }
.stage5 { fill: #9c5590 }
.plate { fill-opacity: 0.16 }
.stage-name { fill: #fff; font-weight: bold }
.borrowed { font-style: italic }
</style>
