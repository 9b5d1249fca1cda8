.verdict { display: grid; grid-template-columns: repeat(4, 1fr); gap: 1rem; margin: 0 }
.verdict > div { display: grid; grid-template-rows: auto auto 1fr; align-items: center; gap: 0.15rem }

dt { display: flex; align-items: center; gap: 0.4rem; color: var(--foreground); font-size: 0.85rem; font-weight: 600 }
dd { margin: 0; color: var(--muted-foreground); font-size: 0.85rem }

/* A line of text is as high as the button, so that nothing moves when the gap opens or closes. */
dd:last-child { align-content: center; min-height: 1.75rem }

.answer {
  color: var(--foreground);
  font: 600 clamp(1.2rem, 2.2vw, 1.9rem) / 1.25 var(--font-heading);
  font-variant-numeric: lining-nums;
  overflow-wrap: anywhere;
}

#claimed :global(svg), #claimed .answer { color: var(--covered) }
#stranded :global(svg) { color: var(--powder) }
#gap :global(svg) { color: var(--beans) }

.verdict > .alarm { border-color: color-mix(in srgb, var(--overdrawn) 35%, transparent); background: var(--overdrawn-tint) }
.alarm :global(svg), .alarm .answer { color: var(--overdrawn) }

@media (max-width: 50rem) {
  .verdict { grid-template-columns: 1fr 1fr; gap: 0.5rem }
  .verdict > div { align-items: start; padding: 0.7rem }
  dt, dd, button { font-size: 0.78rem }
  dt :global(svg) { display: none }
  dd:last-child { min-height: 2.75rem }
  button { height: auto; padding-block: 0.2rem; line-height: 1.2; white-space: normal }
}
