/* The two headers lie over gaps in the months' columns, so both use the same rows. */
.timeline { display: grid; grid-template: auto minmax(5.5rem, 3fr) auto minmax(3rem, 2fr) auto auto / minmax(0, 1fr) }
.months, .month { display: grid; grid-row: 1 / -1; grid-template-rows: subgrid }
.months { grid-column: 1; grid-auto-flow: column; grid-auto-columns: minmax(0, 1fr) }

header { display: flex; flex-wrap: wrap; align-items: baseline; gap: 0 0.9rem; grid-area: 1 / 1; padding-bottom: 0.4rem }
header + header { grid-row: 3; padding-top: 0.6rem }
small { margin-left: auto }
small, .key, .initial, .year { color: var(--muted-foreground); font-size: 0.75rem }

.month { grid-template-columns: minmax(0, 1fr); align-items: stretch; gap: 0; height: auto; min-width: 0; padding: 0; border-radius: 0; background: none }
.month:hover .bars { background: var(--tint) }

.bars { display: flex; flex-direction: column-reverse; grid-row: 2; padding-inline: 10%; border-bottom: 1px solid var(--border) }
.bars + .bars { grid-row: 4 }
.bars > span { flex: none; background: var(--fill); transition: height 0.25s }
.january:not(:first-child) .bars { box-shadow: -1px 0 var(--border) }

/* Even the smallest overdraft has to be seen. */
.some { min-height: 3px }

.initial { grid-row: 5; text-align: center }
.long .initial { display: none }
.year { grid-row: 6; color: var(--foreground); font-weight: 600; text-align: start }

.claimed { --fill: var(--covered) }
.left { --fill: var(--beans) }
.short { --fill: repeating-linear-gradient(135deg, var(--overdrawn) 0 3px, var(--overdrawn-tint) 3px 5px) }
.expired { --fill: repeating-linear-gradient(135deg, var(--lost) 0 3px, var(--tint) 3px 5px) }

.key::before { content: ""; display: inline-block; width: 0.65rem; height: 0.65rem; margin-right: 0.3rem; background: var(--fill) }
