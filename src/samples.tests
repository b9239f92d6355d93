// Slabs that the tests of several modules share.
import ./slab { Slab }
import ./slab_file

// `supports` are those of the south, east, north and west edges. `rest` has ; between its lines.
pub fn rectangle(width: F64, depth: F64, supports: Str, rest: Str) -> Slab {
  [south, east, north, west] = supports.words().list() else panic("four supports are needed")
  slab_of(
    "corner 0 0 {south}; corner {width} 0 {east}; corner {width} {depth} {north};"
      + "corner 0 {depth} {west}; {rest}"
  )
}

pub fn slab_of(lines: Str) -> Slab {
  slab_file.parse(lines.replace(";", "\n")) catch e { panic("{e.message}") }
}

pub const all_simple = "simple simple simple simple"
pub const all_fixed = "fixed fixed fixed fixed"
pub const unit_steel_and_load = "bottom 1 1; top 1 1; uniform 1"
