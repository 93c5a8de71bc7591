<svg xmlns="http://www.w3.org/2000/svg" width="1080" height="474" viewBox="0 0 1080 474">
<title>Pilot: oxygen transfer loss in week 3</title>
<style>
  text { font: 14px sans-serif; fill: #1c2b33 }
  .title { font-size: 24px; font-weight: bold }
  .note { font-size: 12px; fill: #5b6b74 }
  .zone { font-family: monospace }
  .symbol { font-weight: bold }
  .floor { fill: #c3ced4 }
  .diffuser { stroke: #1c2b33; stroke-opacity: 0.25; stroke-width: 0.04 }
  .border { fill: none; stroke: #1c2b33; stroke-linecap: square }
  .border.drained { stroke: #1668c9 }
  .border.below { stroke: #c81e3c }
  .tag { font-size: 13px; font-weight: bold; font-family: monospace; pointer-events: none }
  .tag { stroke: #fff; stroke-width: 3.5; stroke-linejoin: round; paint-order: stroke }
  text.drained { fill: #1668c9 }
  text.below, tspan.below { fill: #c81e3c }
  .tick { text-anchor: middle }
  .panel { fill: #f0f4f6 }
  .transfer { fill: none; stroke: #1c2b33; stroke-width: 1.5; stroke-linejoin: round }
  .threshold { stroke: #c81e3c; stroke-dasharray: 4 4 }
  .mark { stroke-linecap: round }
  .mark.drained { stroke: #1668c9; stroke-width: 9 }
  .mark.below { stroke: #c81e3c; stroke-width: 6 }
  .now { stroke: #e8a317; stroke-opacity: 0.4; stroke-width: 6 }
</style>
<rect width="100%" height="100%" fill="#fff"/>
<text class="title" transform="translate(36 44) scale(1.000)">Pilot: oxygen transfer loss in week 3</text>
<text x="36" y="68">If nothing is cleaned.</text>
<g transform="translate(444.0 92)">
<g transform="scale(64)">
<rect class="floor" width="3" height="2"/>
<circle class="diffuser" cx="0.5" cy="0.5" r=".47" fill="#c29e3c"><title>30.0%</title></circle>
<circle class="diffuser" cx="1.5" cy="0.5" r=".47" fill="#b26b24"><title>44.2%</title></circle>
<circle class="diffuser" cx="1.5" cy="1.5" r=".47" fill="#7c371a"><title>67.8%</title></circle>
<circle class="diffuser" cx="2.5" cy="0.5" r=".47" fill="#c1a140"><title>28.9%</title></circle>
<circle class="diffuser" cx="2.5" cy="1.5" r=".47" fill="#b36d24"><title>43.8%</title></circle>
<clipPath id="zone-0"><path d="M0 0h2v1H0M1 1h1v1H1"/></clipPath><path class="border below" clip-path="url(#zone-0)" stroke-width="0.094" d="M0 0h1M0 1h1M0 0v1M1 0h1M2 0v1M1 2h1M1 1v1M2 1v1"/>
<clipPath id="zone-1"><path d="M2 0h1v1H2M2 1h1v1H2"/></clipPath><path class="border working" clip-path="url(#zone-1)" stroke-width="0.047" d="M2 0h1M2 0v1M3 0v1M2 2h1M2 1v1M3 1v1"/>
</g>
<text class="tag below" textLength="40.0" lengthAdjust="spacingAndGlyphs" x="6.0" y="16.0">Inlet</text>
<text class="tag working" textLength="8.0" lengthAdjust="spacingAndGlyphs" x="134.0" y="16.0">B</text>
</g>
<g transform="translate(36 220)"><linearGradient id="loss"><stop offset="0.0%" stop-color="#e8f6fc"/><stop offset="10.0%" stop-color="#b2decc"/><stop offset="20.0%" stop-color="#bac262"/><stop offset="35.0%" stop-color="#c68c2a"/><stop offset="55.0%" stop-color="#9c461e"/><stop offset="100.0%" stop-color="#2c1210"/></linearGradient>
<text class="note" y="30">Transfer lost by each diffuser</text>
<rect y="37" width="400" height="14" fill="url(#loss)"/><text class="note tick" x="0" y="66">0%</text><text class="note tick" x="80" y="66">20%</text><text class="note tick" x="160" y="66">40%</text><text class="note tick" x="240" y="66">60%</text><text class="note tick" x="320" y="66">80%</text><text class="note tick" x="400" y="66">100%</text>
<path class="border drained" stroke-width="3" d="M480 37h22v14h-22z"/>
<text class="note" x="512" y="48">Drained and cleaned</text>
<path class="border below" stroke-width="3" d="M740 37h22v14h-22z"/>
<text class="note" x="772" y="48">Below its threshold</text></g>
<g transform="translate(36 304)"><text class="note" y="24">Each zone's transfer, week by week</text><text class="note tick" x="290.0" y="24">0</text><text class="note tick" x="468.0" y="24">1</text><text class="note tick" x="646.0" y="24">2</text><text class="note tick" x="824.0" y="24">3</text><text class="note tick" x="1002.0" y="24">4</text>
<g transform="translate(0 34)"><text class="zone symbol" textLength="8.4" lengthAdjust="spacingAndGlyphs" x="0.0" y="21.0">A</text>
<text class="zone" textLength="42.0" lengthAdjust="spacingAndGlyphs" x="22.0" y="21.0">Inlet</text>
<text class="note below" x="22" y="38">52.6% this week, needs 80.0%</text><rect class="panel" x="284" y="3" width="724" height="44"/>
<path class="threshold" d="M290 18.6h712"/>
<polyline class="transfer" points="290.0,9.0 468.0,13.6 646.0,22.2 824.0,31.6 1002.0,41.0"/><path class="mark below" d="M646.0 22.2h0"/><path class="mark below" d="M824.0 31.6h0"/><path class="mark below" d="M1002.0 41.0h0"/></g>
<g transform="translate(0 84)"><text class="zone symbol" textLength="8.4" lengthAdjust="spacingAndGlyphs" x="0.0" y="21.0">B</text>
<text class="zone" textLength="84.0" lengthAdjust="spacingAndGlyphs" x="22.0" y="21.0">Far outlet</text>
<text class="note" x="22" y="38">63.6% this week, needs 50.0%</text><rect class="panel" x="284" y="3" width="724" height="44"/>
<path class="threshold" d="M290 38.5h712"/>
<polyline class="transfer" points="290.0,9.0 468.0,10.8 646.0,20.0 824.0,30.5 1002.0,41.0"/><path class="mark below" d="M1002.0 41.0h0"/></g><path class="now" d="M824.0 30V134"/></g>
</svg>
