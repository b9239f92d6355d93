import ./geometry { point }

const unloaded = """
  corner 0 0 fixed  # The wall.
  corner 4 0 free
  corner 0 4 simple

  bottom 30 20
  top 15 0

  """

const loaded = unloaded + """
  uniform 2.5
  point 10 at 1 1.5
  line 3 from 0 1 to 2 1
  patch 4 from 2 0 to 1 2
  """

fn refusal(text: Str) -> Text {
  _ = parse(text) catch e { return "{e.line else 0}: {e.message}" }
  "accepted"
}

test "every kind of line is read" {
  slab = parse(each(loaded, "\u{FEFF}" + loaded.replace("\n", "\r\n")))
  expect slab.outline.corners() == [point(0.0, 0.0), point(4.0, 0.0), point(0.0, 4.0)]
  expect slab.outline.edges.map(edge => edge.support) == [:fixed, :free, :simple]
  expect slab.steel.bottom == Strength { x: 30.0, y: 20.0 }
  expect slab.steel.top == Strength { x: 15.0, y: 0.0 }
  expect slab.loads[1] == :point(10.0, Spot { x: 1_000_000, y: 1_500_000 })
  expect slab.loads.map(load => load.force(slab.outline)) == [20.0, 10.0, 6.0, 8.0]
  expect slab.total_load() == 44.0
}

fn refusal_of_line(line: Str) -> Text { refusal(unloaded + line) }

test refusal_of_line {
  "snow 1"                  => "7: \"snow\" isn't one of: corner, bottom, top, uniform, point, line, patch"
  "point 1 2 3"             => "7: expected \"point P at X Y\""
  "uniform 1,5"             => "7: expected a number, but found \"1,5\""
  "uniform NaN"             => "7: expected a number, but found \"NaN\""
  "uniform -1"              => "7: a load acts downward, and must be from 1e-6 to 1e9"
  "top -1 1"                => "7: a bending strength must be 0, or from 1e-6 to 1e9"
  "top 1 1"                 => "7: \"top\" was already given"
  "corner 1e30 0 free"      => "7: a coordinate must be from -10000 to 10000 m"
  "corner -1 2 pinned"      => "7: a support is free, simple or fixed, and not \"pinned\""
  "corner 1 2 free"         => "7: the outline isn't convex here"
  "corner 0 0 free"         => "7: this corner was already given"
  "point 1 at 2 2.000001"   => "7: this load reaches off the slab"
  "patch 1 from 0 3 to 3 0" => "7: this load reaches off the slab"
  "patch 1 from 1 1 to 1 2" => "7: this patch has no area"
  "line 1 from 1 1 to 1 1"  => "7: this line load has no length"
  "point 1 at 4 0"          => "0: a slab needs a load that isn't standing on a support"
  "line 1 from 0 0 to 3 0"  => "0: a slab needs a load that isn't standing on a support"
  ""                        => "0: a slab needs a load that isn't standing on a support"
  "line 1 from 4 0 to 0 4"  => "accepted"
}

test "a slab that lacks a part is refused" {
  expect refusal("") == "0: a slab needs at least three corners"
  expect refusal(loaded.replace("top", "#")) == "0: a line \"top MX MY\" is missing"
  expect refusal(loaded.replace("fixed", "free").replace("simple", "free"))
    == "0: every edge is free, so nothing holds the slab up"
}

test "a damaged file is read or refused" (position: u16, new_byte: u8?) {
  var bytes = copy loaded.bytes
  index = Int(position) % bytes.size
  if new_byte is some(byte) { bytes[index] = byte } else { bytes.truncate(index) }
  expect not refusal(bytes.utf8_lossy()).is_empty()
}
