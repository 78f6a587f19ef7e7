// How large the tags on a tile are, and where they hang.

// A tag's paper, at size 1.
pub const tag_height = 22.0

// `drop` is how far a tag's middle is below its tile's center.
pub data Setting { drop: F64, size: F64 }

// A share's tag is always halfway along its course.
pub data Lettering { reading: Setting, label: Setting, share_size: F64 }

// Writing is enlarged on a small screen, so that it can still be read.
pub fn lettering_for(canvas_width: Int, shows_forecast: Bool) -> Lettering {
  size = if canvas_width < 600 { 1.6 } else { 1.05 }
  Lettering {
    reading: Setting { drop: -9.0, size: 1.25 * size },
    label: Setting { drop: 23.0, size },
    share_size: 0.9 * size.sqrt(),
  }
}
