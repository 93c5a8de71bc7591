<svg xmlns="http://www.w3.org/2000/svg" width="1080" height="588" viewBox="0 0 1080 588">
<title>Pilot: oxygen transfer loss in week 5</title>
<style>
  text { font: 14px sans-serif; fill: #1c2b33 }
  .title { font-size: 24px; font-weight: bold }
  .note { font-size: 12px; fill: #5b6b74 }
  .zone { font-family: monospace }
  .symbol { font-weight: bold }
  .floor { fill: #c3ced4 }
  .diffuser { stroke: #1c2b33; stroke-opacity: 0.25; stroke-width: 0.04 }
  .border { fill: none; stroke: #1c2b33; stroke-linecap: square }
  .border.drained { stroke: #1668c9 }
  .border.below { stroke: #c81e3c }
  .tag { font-size: 13px; font-weight: bold; font-family: monospace; pointer-events: none }
  .tag { stroke: #fff; stroke-width: 3.5; stroke-linejoin: round; paint-order: stroke }
  text.drained { fill: #1668c9 }
  text.below, tspan.below { fill: #c81e3c }
  .tick { text-anchor: middle }
  .panel { fill: #f0f4f6 }
  .transfer { fill: none; stroke: #1c2b33; stroke-width: 1.5; stroke-linejoin: round }
  .threshold { stroke: #c81e3c; stroke-dasharray: 4 4 }
  .mark { stroke-linecap: round }
  .mark.drained { stroke: #1668c9; stroke-width: 9 }
  .mark.below { stroke: #c81e3c; stroke-width: 6 }
  .now { stroke: #e8a317; stroke-opacity: 0.4; stroke-width: 6 }
</style>
<rect width="100%" height="100%" fill="#fff"/>
<text class="title" transform="translate(36 44) scale(1.000)">Pilot: oxygen transfer loss in week 5</text>
<text x="36" y="68">With the planned cleanings. WARNING: the crews cannot keep up. 1 zone is unsavable.</text>
<g transform="translate(316.0 92)">
<g transform="scale(64)">
<rect class="floor" width="7" height="3"/>
<circle class="diffuser" cx="0.5" cy="0.5" r=".47" fill="#e8f6fc"><title>0.0%</title></circle>
<circle class="diffuser" cx="1.5" cy="0.5" r=".47" fill="#e8f6fc"><title>0.0%</title></circle>
<circle class="diffuser" cx="2.5" cy="0.5" r=".47" fill="#e8f6fc"><title>0.0%</title></circle>
<circle class="diffuser" cx="0.5" cy="1.5" r=".47" fill="#e8f6fc"><title>0.0%</title></circle>
<circle class="diffuser" cx="1.5" cy="1.5" r=".47" fill="#e8f6fc"><title>0.0%</title></circle>
<circle class="diffuser" cx="0.5" cy="2.5" r=".47" fill="#e8f6fc"><title>0.0%</title></circle>
<circle class="diffuser" cx="1.5" cy="2.5" r=".47" fill="#e8f6fc"><title>0.0%</title></circle>
<circle class="diffuser" cx="3.5" cy="0.5" r=".47" fill="#e1f3f6"><title>1.2%</title></circle>
<circle class="diffuser" cx="4.5" cy="0.5" r=".47" fill="#e1f3f6"><title>1.2%</title></circle>
<circle class="diffuser" cx="5.5" cy="0.5" r=".47" fill="#dff2f4"><title>1.5%</title></circle>
<circle class="diffuser" cx="3.5" cy="1.5" r=".47" fill="#dff2f4"><title>1.5%</title></circle>
<circle class="diffuser" cx="4.5" cy="1.5" r=".47" fill="#e1f3f6"><title>1.2%</title></circle>
<circle class="diffuser" cx="5.5" cy="1.5" r=".47" fill="#e0f2f5"><title>1.3%</title></circle>
<circle class="diffuser" cx="2.5" cy="2.5" r=".47" fill="#cdeae4"><title>4.9%</title></circle>
<circle class="diffuser" cx="3.5" cy="2.5" r=".47" fill="#def1f3"><title>1.7%</title></circle>
<circle class="diffuser" cx="6.5" cy="1.5" r=".47" fill="#bae1d3"><title>8.4%</title></circle>
<circle class="diffuser" cx="4.5" cy="2.5" r=".47" fill="#c19f3e"><title>29.6%</title></circle>
<circle class="diffuser" cx="5.5" cy="2.5" r=".47" fill="#b3dabd"><title>11.4%</title></circle>
<circle class="diffuser" cx="6.5" cy="2.5" r=".47" fill="#c7e7df"><title>6.0%</title></circle>
<clipPath id="zone-0"><path d="M0 0h3v1H0M0 1h2v1H0M0 2h2v1H0"/></clipPath><path class="border drained" clip-path="url(#zone-0)" stroke-width="0.094" d="M0 0h1M0 0v1M1 0h1M2 0h1M2 1h1M3 0v1M0 1v1M2 1v1M0 3h1M0 2v1M1 3h1M2 2v1"/>
<clipPath id="zone-1"><path d="M3 0h3v1H3M3 1h3v1H3M2 2h2v1H2"/></clipPath><path class="border below" clip-path="url(#zone-1)" stroke-width="0.094" d="M3 0h1M3 0v1M4 0h1M5 0h1M6 0v1M3 1v1M4 2h1M5 2h1M6 1v1M2 2h1M2 3h1M2 2v1M3 3h1M4 2v1"/>
<clipPath id="zone-2"><path d="M6 1h1v1H6M4 2h3v1H4"/></clipPath><path class="border working" clip-path="url(#zone-2)" stroke-width="0.047" d="M6 1h1M6 1v1M7 1v1M4 2h1M4 3h1M4 2v1M5 2h1M5 3h1M6 3h1M7 2v1"/>
</g>
<text class="tag drained" textLength="40.0" lengthAdjust="spacingAndGlyphs" x="6.0" y="16.0">Inlet</text>
<text class="tag below" textLength="120.0" lengthAdjust="spacingAndGlyphs" x="198.0" y="16.0">The middle pass</text>
<text class="tag working" textLength="80.0" lengthAdjust="spacingAndGlyphs" x="262.0" y="144.0">Far outlet</text>
</g>
<g transform="translate(36 284)"><linearGradient id="loss"><stop offset="0.0%" stop-color="#e8f6fc"/><stop offset="10.0%" stop-color="#b2decc"/><stop offset="20.0%" stop-color="#bac262"/><stop offset="35.0%" stop-color="#c68c2a"/><stop offset="55.0%" stop-color="#9c461e"/><stop offset="100.0%" stop-color="#2c1210"/></linearGradient>
<text class="note" y="30">Transfer lost by each diffuser</text>
<rect y="37" width="400" height="14" fill="url(#loss)"/><text class="note tick" x="0" y="66">0%</text><text class="note tick" x="80" y="66">20%</text><text class="note tick" x="160" y="66">40%</text><text class="note tick" x="240" y="66">60%</text><text class="note tick" x="320" y="66">80%</text><text class="note tick" x="400" y="66">100%</text>
<path class="border drained" stroke-width="3" d="M480 37h22v14h-22z"/>
<text class="note" x="512" y="48">Drained and cleaned</text>
<path class="border below" stroke-width="3" d="M740 37h22v14h-22z"/>
<text class="note" x="772" y="48">Below its threshold</text></g>
<g transform="translate(36 368)"><text class="note" y="24">Each zone's transfer, week by week</text><text class="note tick" x="290.0" y="24">0</text><text class="note tick" x="379.0" y="24">1</text><text class="note tick" x="468.0" y="24">2</text><text class="note tick" x="557.0" y="24">3</text><text class="note tick" x="646.0" y="24">4</text><text class="note tick" x="735.0" y="24">5</text><text class="note tick" x="824.0" y="24">6</text><text class="note tick" x="913.0" y="24">7</text><text class="note tick" x="1002.0" y="24">8</text>
<g transform="translate(0 34)"><text class="zone symbol" textLength="8.4" lengthAdjust="spacingAndGlyphs" x="0.0" y="21.0">A</text>
<text class="zone" textLength="42.0" lengthAdjust="spacingAndGlyphs" x="22.0" y="21.0">Inlet</text>
<text class="note" x="22" y="38">100.0% this week, needs 85.0%</text><rect class="panel" x="284" y="3" width="724" height="44"/>
<path class="threshold" d="M290 41.0h712"/>
<polyline class="transfer" points="290.0,18.0 379.0,37.4 468.0,9.0 557.0,18.0 646.0,37.4 735.0,9.0 824.0,18.0 913.0,37.4 1002.0,9.0"/><path class="mark drained" d="M468.0 9h0"/><path class="mark drained" d="M735.0 9h0"/><path class="mark drained" d="M1002.0 9h0"/></g>
<g transform="translate(0 84)"><text class="zone symbol" textLength="8.4" lengthAdjust="spacingAndGlyphs" x="0.0" y="21.0">B</text>
<text class="zone" textLength="126.0" lengthAdjust="spacingAndGlyphs" x="22.0" y="21.0">The middle pass</text>
<text class="note below" x="22" y="38">98.1% this week, needs 99.0%<tspan class="below">, unsavable</tspan></text><rect class="panel" x="284" y="3" width="724" height="44"/>
<path class="threshold" d="M290 14.2h712"/>
<polyline class="transfer" points="290.0,9.0 379.0,9.0 468.0,18.8 557.0,41.0 646.0,9.0 735.0,18.8 824.0,9.0 913.0,18.8 1002.0,41.0"/><path class="mark below" d="M468.0 18.8h0"/><path class="mark below" d="M557.0 41.0h0"/><path class="mark below" d="M735.0 18.8h0"/><path class="mark below" d="M913.0 18.8h0"/><path class="mark below" d="M1002.0 41.0h0"/><path class="mark drained" d="M379.0 9h0"/><path class="mark drained" d="M646.0 9h0"/><path class="mark drained" d="M824.0 9h0"/></g>
<g transform="translate(0 134)"><text class="zone symbol" textLength="8.4" lengthAdjust="spacingAndGlyphs" x="0.0" y="21.0">C</text>
<text class="zone" textLength="84.0" lengthAdjust="spacingAndGlyphs" x="22.0" y="21.0">Far outlet</text>
<text class="note" x="22" y="38">86.1% this week, needs 60.0%</text><rect class="panel" x="284" y="3" width="724" height="44"/>
<path class="threshold" d="M290 41.0h712"/>
<polyline class="transfer" points="290.0,9.0 379.0,10.1 468.0,11.2 557.0,13.5 646.0,16.3 735.0,20.1 824.0,26.5 913.0,9.0 1002.0,10.1"/><path class="mark drained" d="M913.0 9h0"/></g><path class="now" d="M735.0 30V184"/></g>
</svg>
