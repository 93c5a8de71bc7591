<style>
  text { font: 14px sans-serif; fill: #1c2b33 }
  .title { font-size: 24px; font-weight: bold }
  .note { font-size: 12px; fill: #5b6b74 }
  .floor { fill: #c3ced4 }
  .diffuser { stroke: #1c2b33; stroke-opacity: 0.25; stroke-width: 0.04 }
  .border { fill: none; stroke: #1c2b33; stroke-linecap: square }
  .border.drained { stroke: #1668c9 }
  .border.below { stroke: #c81e3c }
  .tag { font-size: 13px; font-weight: bold; pointer-events: none }
  .tag { stroke: #fff; stroke-width: 3.5; stroke-linejoin: round; paint-order: stroke }
  text.drained { fill: #1668c9 }
  text.below { fill: #c81e3c }
</style>
