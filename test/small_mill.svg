<svg xmlns='http://www.w3.org/2000/svg' width='767' height='444' viewBox='0 0 767 444'>
<title>Cotton lot staircase</title>
<style>
text { font: 11px "DejaVu Sans Mono", Menlo, Consolas, monospace; fill: #27303b; white-space: pre }
.page { fill: #fffefb }
.title { font-size: 20px; font-weight: bold }
.heading { font-size: 14px; font-weight: bold }
.columns { fill: #66707d }
.panel { fill: #fff; stroke: #d5d9df }
.grid { fill: #f2f3f5 }
.guide { fill: #fffefb }
.plain { fill: #b3bdca }
.involved { fill: #4a5a70 }
.suspect { fill: #f2a92e }
.likeliest { fill: #cf2a27 }
.route { fill-opacity: 0.11 }
.faulty { fill: #27303b }
.good { fill: #c9ebcb }
.cell:hover { stroke: #000; stroke-width: 2 }
.stage0 { fill: #3d6ea5 }
.stage1 { fill: #7a5aa6 }
.stage2 { fill: #22808a }
.stage3 { fill: #7d7230 }
.stage4 { fill: #5a6675 }
.stage5 { fill: #9c5590 }
.pale { fill-opacity: 0.16 }
.stage-name, .on-likeliest, .on-faulty { fill: #fff; font-weight: bold }
.on-good { fill: #17542a }
.borrowed { font-style: italic }
</style>
<rect class='page' width='767' height='444'/>
<text class='title' x='24' y='40'>Cotton lot staircase</text>
<text class='' x='24' y='60'>8 lots in 3 stages, and 8 transfers. Marked: 2 faulty, 1 good.</text>
<rect class='route suspect' x='24' y='114' width='0' height='14'/>
<rect class='route likeliest' x='24' y='128' width='0' height='14'/>
<rect class='grid' x='110' y='100' width='28' height='42'/>
<rect class='guide' x='110' y='114' width='28' height='1'/>
<rect class='guide' x='110' y='128' width='28' height='1'/>
<rect class='guide' x='124' y='100' width='1' height='42'/>
<rect class='route suspect' x='110' y='114' width='28' height='14'/>
<rect class='route likeliest' x='110' y='128' width='28' height='14'/>
<rect class='route suspect' x='110' y='100' width='14' height='42'/>
<rect class='route likeliest' x='124' y='100' width='14' height='42'/>
<rect class='cell suspect' x='111' y='115' width='12' height='12' rx='1'><title>B2 went into M2</title></rect>
<rect class='cell involved' x='111' y='101' width='12' height='12' rx='1'><title>B3 went into M2</title></rect>
<rect class='cell likeliest' x='125' y='129' width='12' height='12' rx='1'><title>B1 went into M1</title></rect>
<rect class='cell suspect' x='125' y='115' width='12' height='12' rx='1'><title>B2 went into M1</title></rect>
<rect class='grid' x='110' y='228' width='28' height='42'/>
<rect class='grid' x='144' y='228' width='14' height='42'/>
<rect class='guide' x='124' y='228' width='1' height='42'/>
<rect class='guide' x='144' y='228' width='1' height='42'/>
<rect class='guide' x='110' y='242' width='48' height='1'/>
<rect class='guide' x='110' y='256' width='48' height='1'/>
<rect class='route suspect' x='110' y='228' width='14' height='42'/>
<rect class='route likeliest' x='124' y='228' width='14' height='42'/>
<rect class='route likeliest' x='144' y='228' width='14' height='42'/>
<rect class='route likeliest' x='110' y='242' width='48' height='14'/>
<rect class='route likeliest' x='110' y='256' width='48' height='14'/>
<rect class='cell plain' x='111' y='229' width='12' height='12' rx='1'><title>M2 went into Y3</title></rect>
<rect class='cell likeliest reference' x='145' y='243' width='12' height='12' rx='6'><title>B1 went into Y2</title></rect>
<rect class='cell suspect' x='111' y='243' width='12' height='12' rx='1'><title>M2 went into Y2</title></rect>
<rect class='cell likeliest' x='125' y='257' width='12' height='12' rx='1'><title>M1 went into Y1</title></rect>
<rect class='stage0' x='26' y='83' width='82' height='17'/>
<text class='stage-name' x='30' y='95'>bale</text>
<rect class='plate pale stage0' x='26' y='101' width='82' height='13'/>
<text class='name on-pale' x='30' y='111'>B3</text>
<rect class='plate suspect' x='26' y='115' width='82' height='13'/>
<text class='name on-suspect' x='30' y='125'>B2 · 1 good</text>
<rect class='plate likeliest' x='26' y='129' width='82' height='13'/>
<text class='name on-likeliest' x='30' y='139'>B1 · 0 good</text>
<rect class='stage1' x='93' y='144' width='17' height='82'/>
<text class='stage-name' x='105' y='222' transform='rotate(-90 105 222)'>blend</text>
<rect class='plate pale stage1' x='111' y='144' width='13' height='82'/>
<text class='name on-pale' x='121' y='222' transform='rotate(-90 121 222)'>M2</text>
<rect class='plate pale stage1' x='125' y='144' width='13' height='82'/>
<text class='name on-pale' x='135' y='222' transform='rotate(-90 135 222)'>M1</text>
<rect class='plate likeliest' x='145' y='144' width='13' height='82'/>
<text class='name on-likeliest borrowed' x='155' y='222' transform='rotate(-90 155 222)'>B1 · 0 good</text>
<rect class='stage2' x='160' y='211' width='35' height='17'/>
<text class='stage-name' x='164' y='223'>yarn</text>
<rect class='plate good' x='160' y='229' width='35' height='13'/>
<text class='name on-good' x='164' y='239'>Y3 ✓</text>
<rect class='plate faulty' x='160' y='243' width='35' height='13'/>
<text class='name on-faulty' x='164' y='253'>Y2 ✗</text>
<rect class='plate faulty' x='160' y='257' width='35' height='13'/>
<text class='name on-faulty' x='164' y='267'>Y1 ✗</text>
<rect class='panel' x='221' y='82' width='522' height='338'/>
<text class='heading' x='237' y='109'>2 common suspects</text>
<text class='' x='237' y='126'>Each leads to every faulty lot. The fewer good descendants, the likelier.</text>
<text class='columns' x='259' y='160'>lot  stage  faulty lots  good descendants</text>
<rect class='likeliest' x='238' y='167' width='12' height='12' rx='1'><title>B1   bale        2 of 2                 0</title></rect>
<text class='' x='259' y='177'>B1   bale        2 of 2                 0</text>
<rect class='suspect' x='238' y='184' width='12' height='12' rx='1'><title>B2   bale        2 of 2                 1</title></rect>
<text class='' x='259' y='194'>B2   bale        2 of 2                 1</text>
<text class='heading' x='237' y='228'>How to read it</text>
<text class='' x='237' y='245'>Each cell is one transfer. To follow a lot back, go left or up from its</text>
<text class='' x='237' y='262'>name to a cell, turn the corner, and go on to the source&#39;s name.</text>
<rect class='likeliest' x='238' y='286' width='12' height='12' rx='1'><title>from a suspect with the fewest good descendants, toward a complaint</title></rect>
<text class='' x='259' y='296'>from a suspect with the fewest good descendants, toward a complaint</text>
<rect class='suspect' x='238' y='303' width='12' height='12' rx='1'><title>from another common suspect, toward a complaint</title></rect>
<text class='' x='259' y='313'>from another common suspect, toward a complaint</text>
<rect class='involved' x='238' y='320' width='12' height='12' rx='1'><title>from any other source, toward a complaint</title></rect>
<text class='' x='259' y='330'>from any other source, toward a complaint</text>
<rect class='plain' x='238' y='337' width='12' height='12' rx='1'><title>leads to no complaint</title></rect>
<text class='' x='259' y='347'>leads to no complaint</text>
<rect class='plain' x='238' y='354' width='12' height='12' rx='6'><title>a reference: the lot in italics isn&#39;t from the stage just before</title></rect>
<text class='' x='259' y='364'>a reference: the lot in italics isn&#39;t from the stage just before</text>
<rect class='faulty' x='238' y='371' width='12' height='12' rx='1'><title>✗ marked faulty</title></rect>
<text class='' x='259' y='381'>✗ marked faulty</text>
<rect class='good' x='238' y='388' width='12' height='12' rx='1'><title>✓ marked good</title></rect>
<text class='' x='259' y='398'>✓ marked good</text>
</svg>
