// The diagram that follows a plan's beans through roasting and pressing. Its ribbons stretch to any
// width, so the labels are laid over them and keep their size.
import ../store
import ../wording { figure }
import ./streams { Band, height, lay_out, streams_of }

// The diagram is three of these wide: one for each split.
const stage_width = 100

pub view Flow() {
  live purchase = streams_of(store.balance)

  <section class="panel flow-chart" aria-label="Where the beans go">
    <header><h2>"Where the beans go"</h2><small>"kg over the whole plan"</small></header>
    if @purchase.weight == 0 {
      <p class="empty" style.height="{height}px">
        "Type a purchase in the grid, and follow it here through roasting and pressing."
      </p>
    } else {
      <Diagram bands={lay_out(@purchase)}/>
    }
  </section>
}

view Diagram(bands: List<Band>) {
  <div class="diagram" style.height="{height}px">
    <div class="ribbons">
      <svg viewBox="0 0 {3 * stage_width} {height}" preserveAspectRatio="none" aria-hidden="true">
        for band in bands {
          if band.depth > 0 {
            <path class="ribbon {band.matter.name}" d={outline(band)}/>
          }
        }
        for band in bands {
          x = if band.is_end { 3 * stage_width - 4 } else { band.depth * stage_width }
          <rect
            class={band.matter.name}
            x={x}
            y={band.top}
            width="4"
            height={max(band.thickness, 1.0)}
          />
        }
      </svg>
      for band in bands {
        if not band.is_end {
          <p
            class="stage"
            style.top="{middle(band)}px"
            style.left="{F64(band.depth) * 100.0 / 3.0}%"
          >
            <b>{band.label}</b>" "<span>{figure(band.weight)}</span>
          </p>
        }
      }
    </div>
    <div class="ends">
      for band in bands {
        if band.is_end {
          <p
            class="outcome"
            class.wasted={band.matter is :lost}
            class.marked={band.matter is :stranded}
            style.top="{middle(band)}px"
          >
            <span>{band.label}</span>" "<b>{figure(band.weight)}</b>
          </p>
        }
      }
    </div>
  </div>
}

fn middle(band: Band) -> F64 { band.top + band.thickness / 2.0 }

// A ribbon curves to its place within one stage. An end then runs straight on to the right edge.
fn outline(band: Band) -> Text {
  (left, right) = ((band.depth - 1) * stage_width, band.depth * stage_width)
  (bend, far) = (left + stage_width / 2, if band.is_end { 3 * stage_width } else { right })
  (from_bottom, bottom) = (band.from_top + band.thickness, band.top + band.thickness)
  "M{left} {band.from_top} C{bend} {band.from_top} {bend} {band.top} {right} {band.top} H{far} "
    + "V{bottom} H{right} C{bend} {bottom} {bend} {from_bottom} {left} {from_bottom} Z"
}
