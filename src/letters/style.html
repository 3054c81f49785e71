<style>
  @page { margin: 18mm; }
  body { font: 11pt/1.45 Georgia, "Noto Serif", serif; color: #1d2b33; max-width: 46em; margin: 2em auto; padding: 0 1em; }
  header { text-align: center; margin-bottom: 2em; }
  h1 { font-size: 1.7em; font-weight: normal; color: #0b6473; margin: 0; }
  .ready { text-align: center; border: 1px solid #0b6473; padding: 0.7em; }
  .ready strong { display: block; font-size: 1.25em; }
  .clocks { font-weight: bold; color: #0b6473; }
  table { width: 100%; border-collapse: collapse; table-layout: fixed; }
  th, td { text-align: start; vertical-align: top; padding: 0.3em 0.5em; border-bottom: 1px solid #d5dfe2; }
  td:first-child, th { width: 28%; }
  tr { break-inside: avoid; }
  @media print { body { margin: 0; } }
</style>
