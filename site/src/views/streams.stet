// Where a plan's credit comes from and ends up, as streams between places, and where to draw those.
import ../rules/amounts { Kg }
import ../rules/balance { Balance }
import ../rules/month { Credit }

// What a stream is made of, which gives it its color.
pub type Matter = beans | ground | butter | powder | stranded | lost

pub const last_column = 5

// The places, from the top down, and the columns that each runs through. Opening and bought credit
// comes in at the left edge, and all of it ends at the right one. A place with no label is where
// that credit joins what processing has made.
pub table Place | label: Str                 | matter: Matter | first: Size | last: Size {
  ground_used   | "Ground cocoa in products" | :ground        | 3           | 5
  butter_in     | "Butter"                   | :butter        | 0           | 3
  powder_in     | "Powder"                   | :powder        | 0           | 3
  ground_in     | "Ground cocoa"             | :ground        | 0           | 1
  beans_in      | "Beans"                    | :beans         | 0           | 0
  roasted       | "Roasted"                  | :beans         | 1           | 1
  ground        | ""                         | :ground        | 2           | 2
  pressed       | "Pressed"                  | :ground        | 3           | 3
  butter        | ""                         | :butter        | 4           | 4
  butter_used   | "Butter in products"       | :butter        | 5           | 5
  butter_unused | "Butter unused"            | :lost          | 5           | 5
  powder        | ""                         | :powder        | 4           | 4
  powder_used   | "Powder in products"       | :powder        | 5           | 5
  stranded      | "Powder stranded"          | :stranded      | 5           | 5
  pressing_loss | "Lost in pressing"         | :lost          | 4           | 5
  ground_unused | "Ground cocoa unused"      | :lost          | 3           | 5
  shell         | "Shell and moisture"       | :lost          | 2           | 5
  beans_expired | "Beans expired"            | :lost          | 1           | 5
  beans_left    | "Beans left over"          | :beans         | 1           | 5
}

pub table source_of(credit: Credit) -> Place {
  :beans  => :beans_in
  :ground => :ground_in
  :butter => :butter_in
  :powder => :powder_in
}

pub data Stream { from: Place, to: Place, weight: Kg }

// The streams that weigh something. Those that share a place are in order, from the top down.
pub fn streams_of(balance: Balance) -> List<Stream> {
  (beans, ground) = (balance.total(:beans), balance.total(:ground))
  (butter, powder) = (balance.total(:butter), balance.total(:powder))
  pressed = balance.pressed()
  made_ground = ground.added - balance.bought(:ground)
  made_butter = butter.added - balance.bought(:butter)
  made_powder = powder.added - balance.bought(:powder)

  streams = [
    stream(:butter_in, :butter, butter.opening + balance.bought(:butter)),
    stream(:powder_in, :powder, powder.opening + balance.bought(:powder)),
    stream(:ground_in, :ground, ground.opening + balance.bought(:ground)),
    stream(:beans_in, :roasted, beans.used),
    stream(:beans_in, :beans_expired, beans.expired),
    stream(:beans_in, :beans_left, beans.closing),
    stream(:roasted, :ground, made_ground),
    stream(:roasted, :shell, beans.used - made_ground),
    stream(:ground, :ground_used, ground.used - pressed),
    stream(:ground, :pressed, pressed),
    stream(:ground, :ground_unused, ground.expired + ground.closing),
    stream(:pressed, :butter, made_butter),
    stream(:pressed, :powder, made_powder),
    stream(:pressed, :pressing_loss, pressed - made_butter - made_powder),
    stream(:butter, :butter_used, butter.used),
    stream(:butter, :butter_unused, butter.expired + butter.closing),
    stream(:powder, :powder_used, powder.used),
    stream(:powder, :stranded, balance.stranded_powder()),
  ]
  streams.filter(each => each.weight > 0)
}

fn stream(from: Place, to: Place, weight: Kg) -> Stream { Stream { from, to, weight } }

fn leaving(streams: [Stream], place: Place) -> Kg {
  streams.filter(each => each.from == place).sum(each => each.weight)
}

fn reaching(streams: [Stream], place: Place) -> Kg {
  streams.filter(each => each.to == place).sum(each => each.weight)
}

fn weight_at(streams: [Stream], place: Place) -> Kg {
  if place.first == 0 { leaving(streams, place) } else { reaching(streams, place) }
}

// The diagram is always this many pixels high, so that the grid below it stays still.
pub const height = 216.0

// A place at either edge is given room for its label, however thin it is.
const source_label_height = 45.0
const end_label_height = 15.0
const gap = 3.0

// The thinnest stream still has to be seen.
pub const least_thickness = 1.0

// A place as it's drawn, with its top in each column that it runs through.
pub data Band { key place: Place, weight: Kg, tops: List<F64>, thickness: F64 }

// A stream as it's drawn, with its top in each column from `first` on.
pub data Ribbon { matter: Matter, first: Size, tops: List<F64>, thickness: F64 }

pub data Layout { bands: List<Band>, ribbons: List<Ribbon> }

// Lays out one stream or more, about as thick as will fit. There are four sources and ten ends at
// most, so their labels always do.
pub fn lay_out(streams: [Stream]) -> Layout {
  var bands = Place.all
    .map(place => Band { place, weight: weight_at(streams, place), tops: [], thickness: 0.0 })
    .filter(band => band.weight > 0)

  var scale =
    height * 0.75 / F64(bands.filter(band => band.place.first == 0).sum(band => band.weight))
  for column in 0..=last_column {
    while room_in(bands, column, scale) > height { scale *= 0.98 }
  }

  // Each column is centered, and so is each band in its own room.
  for column in 0..=last_column {
    var room_top = (height - room_in(bands, column, scale)) / 2.0
    for edit band in bands {
      room = room_for(band, column, scale)
      if room == 0.0 { continue }
      band.thickness = F64(band.weight) * scale
      band.tops.push(room_top + (room - band.thickness) / 2.0)
      room_top += room
    }
  }

  var ribbons = List<Ribbon>()
  for i, each in streams {
    ribbons.push(Ribbon {
      matter: each.to.matter,
      first: each.from.first,
      tops: tops_in(bands, each.from, F64(leaving(streams[..i], each.from)) * scale)
        + tops_in(bands, each.to, F64(reaching(streams[..i], each.to)) * scale),
      thickness: max(F64(each.weight) * scale, least_thickness),
    })
  }

  Layout { bands, ribbons }
}

fn room_in(bands: [Band], column: Int, scale: F64) -> F64 {
  bands.sum(band => room_for(band, column, scale))
}

fn room_for(band: Band, column: Int, scale: F64) -> F64 {
  if not (band.place.first <= column <= band.place.last) { return 0.0 }
  label_height = if column == 0 {
    source_label_height
  } else if band.place.last == last_column {
    end_label_height
  } else {
    0.0
  }

  max(F64(band.weight) * scale, label_height) + gap
}

// The way through a place, for a stream that has others of this thickness `above` it.
fn tops_in(bands: [Band], place: Place, above: F64) -> List<F64> {
  band =
    bands.first_where(each => each.place == place) else panic("a stream's places weigh something")
  band.tops.map(top => top + above)
}
