// Where a plan's beans end up, as a tree of streams, and where to draw each of those.
import ../rules/amounts { Kg }
import ../rules/balance { Balance }

// What a stream is made of, which gives it its color.
pub type Matter = beans | ground | butter | powder | stranded | lost

// A stream that has parts weighs just what they do together.
pub data Stream { label: Text, matter: Matter, weight: Kg, parts: List<Stream> = [] }

pub fn streams_of(balance: Balance) -> Stream {
  (beans, ground) = (balance.total(:beans), balance.total(:ground))
  (butter, powder) = (balance.total(:butter), balance.total(:powder))
  pressed = balance.pressed()

  pressing = split("Pressed", :ground, pressed, [
    end("Butter in products", :butter, butter.used),
    end("Butter unused", :lost, butter.expired + butter.closing),
    end("Powder in products", :powder, powder.used),
    end("Powder stranded", :stranded, balance.stranded_powder()),
    end("Lost in pressing", :lost, pressed - butter.added - powder.added),
  ])
  roasting = split("Roasted", :beans, beans.used, [
    end("Ground cocoa in products", :ground, ground.used - pressed),
    pressing,
    end("Shell and moisture", :lost, beans.used - ground.added),
  ])
  split("Bought", :beans, beans.added, [
    roasting,
    end("Beans expired", :lost, beans.expired),
    end("Beans left over", :beans, beans.closing),
  ])
}

fn end(label: Str, matter: Matter, weight: Kg) -> Stream { Stream { label, matter, weight } }

fn split(label: Str, matter: Matter, weight: Kg, parts: [Stream]) -> Stream {
  Stream { label, matter, weight, parts: parts.filter(part => part.weight > 0) }
}

// The diagram is always this many pixels high, so that the grid below it stays still.
pub const height = 216.0

// An end is given room for its label, however thin it is.
const label_height = 15.0
const gap = 5.0

// A stream as it's drawn. It leaves the stream that it's part of at `from_top`, and reaches its own
// place at `top`, `depth` splits from the left.
pub data Band {
  key label: Text,
  matter: Matter,
  weight: Kg,
  is_end: Bool,
  depth: Int,
  from_top: F64,
  top: F64,
  thickness: F64,
}

// Returns the bands of a stream that weighs something, about as thick as will fit. There are nine
// ends at most, so their labels always do.
pub fn lay_out(stream: Stream) -> List<Band> {
  var scale = height * 0.75 / F64(stream.weight)
  while room_for(stream, scale) > height { scale *= 0.98 }

  var bands = List<Band>()
  place(edit bands, stream, scale, 0, 0.0, (height - room_for(stream, scale)) / 2.0)
  bands
}

fn room_for(stream: Stream, scale: F64) -> F64 {
  if stream.parts.is_empty() { return max(F64(stream.weight) * scale, label_height) + gap }
  stream.parts.sum(part => room_for(part, scale))
}

// Centers a stream in the room that starts at `room_top`, and shares that room among its parts.
fn place(
  edit bands: List<Band>,
  stream: Stream,
  scale: F64,
  depth: Int,
  from_top: F64,
  room_top: F64,
) {
  thickness = F64(stream.weight) * scale
  top = room_top + (room_for(stream, scale) - thickness) / 2.0
  (label, matter, weight, is_end) =
    (copy stream.label, stream.matter, stream.weight, stream.parts.is_empty())
  bands.push(Band { label, matter, weight, is_end, depth, from_top, top, thickness })

  var part_top = top, part_room_top = room_top
  for part in stream.parts {
    place(edit bands, part, scale, depth + 1, part_top, part_room_top)
    part_top += F64(part.weight) * scale
    part_room_top += room_for(part, scale)
  }
}
