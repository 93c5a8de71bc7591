<style>
  text { font: 14px sans-serif; fill: #1c2b33 }
  .title { font-size: 24px; font-weight: bold }
  .note { font-size: 12px; fill: #5b6b74 }
  .zone { font-family: monospace }
  .symbol { font-weight: bold }
  .floor { fill: #c3ced4 }
  .diffuser { stroke: #1c2b33; stroke-opacity: 0.25; stroke-width: 0.04 }
  .border { fill: none; stroke: #1c2b33; stroke-linecap: square }
  .border.drained { stroke: #1668c9 }
  .border.below { stroke: #c81e3c }
  .tag { font-size: 13px; font-weight: bold; font-family: monospace; pointer-events: none }
  .tag { stroke: #fff; stroke-width: 3.5; stroke-linejoin: round; paint-order: stroke }
  text.drained { fill: #1668c9 }
  text.below, tspan.below { fill: #c81e3c }
  .tick { text-anchor: middle }
  .panel { fill: #f0f4f6 }
  .transfer { fill: none; stroke: #1c2b33; stroke-width: 1.5; stroke-linejoin: round }
  .threshold { stroke: #c81e3c; stroke-dasharray: 4 4 }
  .mark { stroke-linecap: round }
  .mark.drained { stroke: #1668c9; stroke-width: 9 }
  .mark.below { stroke: #c81e3c; stroke-width: 6 }
  .now { stroke: #e8a317; stroke-opacity: 0.4; stroke-width: 6 }
</style>
