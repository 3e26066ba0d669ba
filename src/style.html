<style>
  body { font: 16px/1.5 system-ui, sans-serif; color: #1c2430; max-width: 64rem; margin: 0 auto; padding: 1rem; }
  h1, td, dd { overflow-wrap: anywhere; }
  a { color: #0b5cad; }
  nav a { margin-right: 1rem; }
  input, select, button { font: inherit; }
  .fields { display: grid; grid-template-columns: repeat(auto-fit, minmax(16rem, 1fr)); gap: 0.75rem; }
  .fields input { display: block; width: 100%; box-sizing: border-box; }
  .problem { background: #fdecea; border-left: 4px solid #b3261e; padding: 0.5rem 1rem; }
  table { border-collapse: collapse; width: 100%; }
  th, td { text-align: left; padding: 0.3rem 0.6rem; border-bottom: 1px solid #dde2e8; }
  dl { display: grid; grid-template-columns: max-content 1fr; gap: 0.25rem 1rem; }
  dt { color: #566070; }
  dd { margin: 0; }
</style>
