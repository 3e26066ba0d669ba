<style>
  body { font: 16px/1.5 system-ui, sans-serif; color: #1c2430; max-width: 64rem; margin: 0 auto; padding: 1rem; }
  h1, td a, dd, li { overflow-wrap: anywhere; }
  a { color: #0b5cad; }
  nav a { margin-right: 1rem; }
  input, select, button { font: inherit; }
  .fields { display: grid; grid-template-columns: repeat(auto-fit, minmax(16rem, 1fr)); gap: 0.75rem; }
  .fields input, .fields select { display: block; width: 100%; box-sizing: border-box; }
  .problem { background: #fdecea; border-left: 4px solid #b3261e; padding: 0.5rem 1rem; }
  table { border-collapse: collapse; width: 100%; }
  th, td { text-align: left; padding: 0.3rem 0.6rem; border-bottom: 1px solid #dde2e8; }
  td small { display: block; color: #566070; min-width: 10rem; overflow-wrap: anywhere; }
  dl { display: grid; grid-template-columns: max-content 1fr; gap: 0.25rem 1rem; }
  dt { color: #566070; }
  dd { margin: 0; }
  .plot { width: 100%; font-size: 14px; margin-top: 1rem; }
  .plot line { stroke: #dde2e8; }
  .legend { list-style: none; padding: 0; display: flex; flex-wrap: wrap; gap: 0.25rem 1.5rem; }
  .curve { fill: none; stroke-width: 2; stroke-linejoin: round; }
  .curve-0, .curve-8 { stroke: #0072b2; }
  .curve-1, .curve-9 { stroke: #d55e00; }
  .curve-2, .curve-10 { stroke: #009e73; }
  .curve-3, .curve-11 { stroke: #cc79a7; }
  .curve-4, .curve-12 { stroke: #e69f00; }
  .curve-5, .curve-13 { stroke: #56b4e9; }
  .curve-6, .curve-14 { stroke: #6a3d9a; }
  .curve-7, .curve-15 { stroke: #1c2430; }
  .curve-8, .curve-9, .curve-10, .curve-11, .curve-12, .curve-13, .curve-14, .curve-15 { stroke-dasharray: 6 4; }
</style>
