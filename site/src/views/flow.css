.flow-chart { display: grid; grid-template-rows: auto 1fr; align-items: center; gap: 0.3rem }
header { display: flex; flex-wrap: wrap; align-items: baseline; justify-content: space-between }
small { color: var(--muted-foreground); font-size: 0.75rem }

.diagram { display: grid; grid-template-columns: minmax(0, 1fr) 14.5rem; gap: 0.5rem; font-size: 0.78rem }
.ribbons, .ends { position: relative }
.ribbons { container-type: inline-size }
svg { position: absolute; width: 100%; height: 100% }

.empty { margin: 0; padding-block: 0; align-content: center }

.beans { fill: var(--beans) }
.ground { fill: var(--ground) }
.butter { fill: var(--butter) }
.powder, .stranded { fill: var(--powder) }
.lost { fill: var(--lost) }
.ribbon { opacity: 0.55 }
.ribbon.lost { opacity: 0.3 }
.ribbon.stranded { opacity: 0.9 }

.stage, .outcome { position: absolute; margin: 0; line-height: 1.2; translate: 0 -50%; font-variant-numeric: tabular-nums }
.stage { display: grid; margin-left: 0.55rem; padding: 0.15rem 0.35rem; border-radius: 0.3rem; background: color-mix(in srgb, var(--panel) 90%, transparent) }
.outcome { inset-inline: 0; display: flex; justify-content: space-between; gap: 0.4rem; white-space: nowrap }
.wasted { color: var(--muted-foreground) }
.marked { color: var(--powder); font-weight: 600 }

/* Where the stages' labels would overlap, only a screen reader gets them. */
@container (max-width: 13.5rem) {
  .stage { clip-path: inset(50%) }
}

@media (max-width: 34rem) {
  .diagram { grid-template-columns: minmax(0, 1fr) 13rem; font-size: 0.72rem }
}
