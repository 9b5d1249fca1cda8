.flow-chart { display: grid; grid-template: auto 1fr / minmax(0, 1fr); align-items: center; gap: 0.3rem; container-type: inline-size }
header { display: flex; flex-wrap: wrap; align-items: baseline; justify-content: space-between }
small { color: var(--muted-foreground); font-size: 0.75rem }

.diagram {
  display: grid;
  grid-template: ". . ." 2rem "sources ribbons ends" var(--height) / auto minmax(0, 1fr) auto;
  column-gap: 0.5rem;
  font-size: 0.78rem;
  font-variant-numeric: tabular-nums;
  line-height: 1.2;
  white-space: nowrap;
}

p { margin: 0 }
.empty { grid-area: 1 / 1 / -1 / -1; padding-block: 0; align-content: center; font-size: 1rem; white-space: normal }

.ribbons { grid-area: ribbons; width: 100%; height: 100% }
line { stroke: var(--muted-foreground); stroke-dasharray: 2 3; vector-effect: non-scaling-stroke }
rect, path { fill: var(--matter) }

.beans { --matter: var(--beans) }
.ground { --matter: var(--ground) }
.butter { --matter: var(--butter) }
.powder, .stranded { --matter: var(--powder) }
.lost { --matter: var(--lost) }
.ribbon { opacity: 0.55 }
.ribbon.lost { opacity: 0.3 }
.ribbon.stranded { opacity: 0.9 }

/* Each of the two is centered over its own bar, unless they'd overlap. */
.stages { grid-area: 1 / 2; display: grid; grid-template-columns: repeat(2, minmax(max-content, 2fr)) 1fr }
.stage { display: grid; align-content: start; padding-inline: 0.3rem; text-align: center }
.pressed { grid-column: 2 }

/* A side's labels share one cell, which is as wide as the widest, and are moved down from there. */
.sources, .ends { display: grid; align-items: start }
.sources { grid-area: sources }
.ends { grid-area: ends }
.source, .outcome { position: relative; grid-area: 1 / 1; translate: 0 -50% }
.source { display: grid; text-align: end }
.outcome { display: flex; justify-content: space-between; gap: 0.6rem }
.wasted { color: var(--muted-foreground) }
.marked { color: var(--powder); font-weight: 600 }

/* Where there's no room beside the ribbons, the sources are listed above them, by their colors. */
@container (max-width: 32rem) {
  .diagram {
    grid-template: "sources sources" 4rem ". ." 2rem "ribbons ends" var(--height) / minmax(0, 1fr) auto;
    font-size: 0.72rem;
  }

  .stages { grid-area: 2 / 1 }
  .sources { align-content: center }
  .source { position: static; grid-area: auto; display: flex; align-items: center; gap: 0.5rem; translate: none }
  .source::before { content: ""; flex: none; width: 0.65rem; height: 0.65rem; background: var(--matter) }
}
