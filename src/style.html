<style>
  body { font: 16px/1.5 system-ui, sans-serif; color: #222b38; background: #fff; }
  body { max-width: 980px; margin: 2em auto; padding: 0 1em; }
  h2 { margin-top: 2em; border-top: 1px solid #d5dae2; padding-top: 1em; }
  h3 { margin-bottom: 0.3em; }
  .verdict { padding: 0.8em 1em; background: #fff5d9; border-left: 4px solid #f08a3c; }
  table { border-collapse: collapse; font-variant-numeric: tabular-nums; }
  th, td { padding: 0.2em 0.8em; border-bottom: 1px solid #d5dae2; text-align: right; }
  th:first-child, td:first-child { padding-left: 0; text-align: left; }
  .over { color: #8e1f3d; font-weight: 600; }
  .legend { display: flex; flex-wrap: wrap; gap: 0.3em 1.5em; padding: 0; list-style: none; }
  .legend { font-size: 14px; }
  .elevations { display: grid; grid-template-columns: repeat(auto-fill, minmax(220px, 1fr)); }
  .elevations { gap: 1em; align-items: end; }
  figure { margin: 0; text-align: center; font-size: 14px; }
  figure svg { display: block; width: 100%; max-height: 320px; }
  figure .plan { max-height: 640px; }
  .calendar { width: 100%; }
  svg text { font-size: 12px; fill: #222b38; }
  .day { fill: transparent; }
  .day:hover { stroke: #222b38; }
</style>
