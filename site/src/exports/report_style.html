<style>
  @page { size: A4 landscape; margin: 12mm }
  body { max-width: 70rem; margin: 2rem auto; padding: 0 1rem; font: 13px/1.45 Helvetica, Arial, sans-serif; color: #1d3135 }
  body { print-color-adjust: exact }
  h1 { margin: 0 }
  h2 { margin: 1.4rem 0 0.4rem; font-size: 1rem; break-after: avoid }
  svg { border: 1px solid #c4cac6; break-inside: avoid }
  ul { margin: 0; padding-left: 1.2rem }
  table { width: 100%; border-collapse: collapse; font-variant-numeric: tabular-nums }
  th, td { padding: 0.3rem 0.6rem; border-bottom: 1px solid #c4cac6; text-align: left }
  tr { break-inside: avoid }
  tr > :nth-child(n + 3):nth-child(-n + 5) { text-align: right }
  .sound, .feature { color: #5d6d70 }
  .unconfirmed { background: #e6def5 }
  .unsurveyed { background: #fbe9a8; font-weight: bold }
</style>
