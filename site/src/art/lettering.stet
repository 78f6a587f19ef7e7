// How large the tags on a tile are, and where they hang.
import ./layout { Point, at }

// A tag's paper, at size 1.
pub const tag_height = 22.0

// `drop` is how far a tag's middle is below its tile's center, and `shift` is how far to the right.
pub data Setting { drop: F64, size: F64, shift: F64 = 0.0 }

pub fn Setting.offset(self) -> Point { at(@shift, @drop) }

// A tile's name stands at its top left, and its reading then moves over to make room.
const small_name = Setting { shift: -31.0, drop: -15.0, size: 1.05 }
const large_name = Setting { shift: -24.0, drop: -20.0, size: 1.5 }
pub const reading_beside_name = Setting { shift: 19.0, drop: -15.0, size: 1.14 }

// The tag of a share that a drain swallows hangs just under the grate. No label is ever there.
pub const swallowed_drop = 32.0

// Look ahead's bubble is at a tile's top right, clear of its name and its label.
pub const bubble_center = at(25.0, -20.0)
pub const bubble_radius = 22.0

// Any other share's tag is halfway along its course.
pub data Lettering { reading: Setting, label: Setting, share_size: F64, name: Setting = small_name }

const plain = Lettering {
  reading: Setting { drop: -9.0, size: 1.3 },
  label: Setting { drop: 23.0, size: 1.05 },
  share_size: 0.92,
}

const enlarged = Lettering {
  reading: Setting { drop: -13.5, size: 1.8 },
  label: Setting { drop: 16.5, size: 1.6 },
  share_size: 1.14,
}

// Writing is enlarged on a small screen, so that it can still be read. A label then steps up to
// make room for the forecast's shares, and otherwise stays clear of the flowers.
pub fn lettering_for(canvas_width: Int, shows_forecast: Bool) -> Lettering {
  if canvas_width >= 600 { return plain }
  if shows_forecast { return enlarged }
  Lettering {
    ..enlarged,
    label: Setting { ..enlarged.label, drop: plain.label.drop },
    name: large_name,
  }
}
