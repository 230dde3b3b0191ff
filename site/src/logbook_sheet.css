.logbook { width: min(34rem, 100% - 1.5rem); max-width: none }
h2 { margin: 0 0 0.8rem; font-size: 1.8rem; color: var(--brass) }
.logbook > button { display: flex; margin: 1rem 0 0 auto }

/* The table's elements are extra/data_table's, and so need :global. */
.logbook :global(th), .logbook :global(td) { padding-inline: 0.4rem }

/* On a phone, the canyon's name gives way so that the pay fits. The other columns' widths are in
   pixels, so their text mustn't grow on a touch screen. */
.logbook :global(table) { min-width: 0 }
.logbook :global(td), .logbook .link { font-size: 14px; overflow-wrap: anywhere }
@media (max-width: 400px) { dialog.logbook { width: calc(100% - 0.4rem); padding-inline: 0.5rem } }
