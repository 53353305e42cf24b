.sign-off, .print-only { display: none }

@media print {
  html, body { background: white; font-size: 12px }
  .screen-only, .pin[aria-pressed="false"]:not(.edge-label .pin) { display: none !important }
  .print-only { display: block }
  main { display: block; padding: 0 }
  .bench, .evidence, .sidebar { display: block }
  .panel { padding: 0.75rem 0; border: 0; border-radius: 0; break-inside: avoid }
  .panel .data-table { margin-inline: 0; padding-inline: 0 }
  .verdict { min-height: 0 }

  .chart {
    grid-template-rows: auto 17rem 1.6rem auto auto;
    print-color-adjust: exact;
  }

  .pin[aria-pressed="true"] { font-size: inherit; print-color-adjust: exact }
  .panel :is(td, th) { height: auto; padding-block: 0.2rem; font-size: inherit }
  .band-table.unpinned :is(td, th):last-child, .values .table-select { display: none }

  /* The grid marks its focus, its current cell and what's selected. */
  .values, .values * { outline: none !important; box-shadow: none !important; background: none !important }

  .sign-off { display: flex }
  .signatures { display: flex; gap: 2rem; margin-top: 3rem }
  .signatures span { flex: 1; padding-top: 0.25rem; border-top: 1px solid }
}
