// The diagram that follows a plan's credit through roasting and pressing. Its ribbons stretch to
// any width, and its labels stand round them, so that they cover none.
import ../rules/month { Credit }
import ../store
import ../wording { figure }
import ./streams {
  Band, Layout, Ribbon, height, last_column, lay_out, least_thickness, source_of, streams_of,
}

const column_width = 100
const bar_width = 6

pub view Flow() {
  live streams = streams_of(store.balance)

  <section class="panel flow-chart" aria-label="Where the cocoa goes">
    <header><h2>"Where the cocoa goes"</h2><small>"kg over the whole plan"</small></header>
    <div class="diagram" style.--height="{height}px">
      if @streams.is_empty() {
        <p class="empty">
          "Type a purchase in the grid, and follow it here through roasting and pressing."
        </p>
      } else {
        <Diagram layout={lay_out(@streams)}/>
      }
    </div>
  </section>
}

view Diagram(layout: Layout) {
  labeled = layout.bands.filter(band => not band.place.label.is_empty())
  stages = labeled.filter(band => band.place is :roasted | :pressed)

  <div class="sources">
    for credit in Credit.all {
      band = labeled.first_where(each => each.place == source_of(credit)) else continue
      <Source credit={credit} band={band}/>
    }
  </div>
  <div class="stages">
    for band in stages {
      <p class="stage {band.place.name}">
        <b>{band.place.label}</b>" "<span>{figure(band.weight)}</span>
      </p>
    }
  </div>
  <svg
    class="ribbons"
    viewBox="0 0 {last_column * column_width} {height}"
    preserveAspectRatio="none"
    aria-hidden="true"
  >
    for band in stages {
      x = band.place.first * column_width
      <line x1={x} y1="0" x2={x} y2={bar_top(band)}/>
    }
    for i, ribbon in layout.ribbons key i {
      <path class="ribbon {ribbon.matter.name}" d={outline(ribbon)}/>
    }
    for band in labeled {
      <rect
        class={band.place.matter.name}
        x={bar_left(band)}
        y={bar_top(band)}
        width={bar_width}
        height={max(band.thickness, least_thickness)}
      />
    }
  </svg>
  <div class="ends">
    for band in labeled.filter(each => each.place.last == last_column) {
      <p
        class="outcome"
        class.wasted={band.place.matter is :lost}
        class.marked={band.place.matter is :stranded}
        style.top="{middle(band)}px"
      >
        <span>{band.place.label}</span>" "<b>{figure(band.weight)}</b>
      </p>
    }
  </div>
}

view Source(credit: Credit, band: Band) {
  (opening, bought) = (store.balance.total(credit).opening, store.balance.bought(credit))

  <p class="source {band.place.matter.name}" style.top="{middle(band)}px">
    <b>{band.place.label}</b>
    if opening > 0 { " "<span>"{figure(opening)} opening"</span> }
    if bought > 0 { " "<span>"{figure(bought)} bought"</span> }
  </p>
}

// An end's bar is at the right edge, and any other is in its place's first column.
fn bar_left(band: Band) -> Int {
  if band.place.last == last_column { return last_column * column_width - bar_width }
  max(band.place.first * column_width - bar_width / 2, 0)
}

fn bar_top(band: Band) -> F64 {
  band.tops[if band.place.last == last_column { band.tops.size - 1 } else { 0 }]
}

fn middle(band: Band) -> F64 { bar_top(band) + band.thickness / 2.0 }

// A ribbon curves from each column to the next along its top, and comes back along its bottom.
fn outline(ribbon: Ribbon) -> Text {
  var there = "M{ribbon.first * column_width} {ribbon.tops[0]} ", back = "Z"
  for i in 1..ribbon.tops.size {
    right = (ribbon.first + i) * column_width
    (left, bend) = (right - column_width, right - column_width / 2)
    (from, to) = (ribbon.tops[i - 1], ribbon.tops[i])
    (from_bottom, bottom) = (from + ribbon.thickness, to + ribbon.thickness)
    there += "C{bend} {from} {bend} {to} {right} {to} "
    back = "C{bend} {bottom} {bend} {from_bottom} {left} {from_bottom} {back}"
  }

  "{there}v{ribbon.thickness} {back}"
}
