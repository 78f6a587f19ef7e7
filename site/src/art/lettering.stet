// How large the tags on a tile are, and where they hang.

// A tag's paper, at size 1.
pub const tag_height = 22.0

// `drop` is how far a tag's middle is below its tile's center.
pub data Setting { drop: F64, size: F64 }

// The tag of a share that a drain swallows hangs just under the grate. No label is ever there.
pub const swallowed_drop = 32.0

// Any other share's tag is halfway along its course.
pub data Lettering { reading: Setting, label: Setting, share_size: F64 }

const plain = Lettering {
  reading: Setting { drop: -9.0, size: 1.3 },
  label: Setting { drop: 23.0, size: 1.05 },
  share_size: 0.92,
}

const enlarged = Lettering {
  reading: Setting { drop: -13.5, size: 1.8 },
  label: Setting { drop: 16.5, size: 1.6 },
  share_size: 1.14,
}

// Writing is enlarged on a small screen, so that it can still be read. A label then steps up to
// make room for the forecast's shares, and otherwise stays clear of the flowers.
pub fn lettering_for(canvas_width: Int, shows_forecast: Bool) -> Lettering {
  if canvas_width >= 600 { return plain }
  if shows_forecast { return enlarged }
  Lettering { ..enlarged, label: Setting { ..enlarged.label, drop: plain.label.drop } }
}
