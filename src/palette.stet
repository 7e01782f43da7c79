// Color scales, which stay readable in grayscale and with color blindness.
import colors { Color }

// Evenly spaced colors, as red, green and blue.
pub data Scale { stops: [[u8; 3]; 5] }

// From purple for a block that's nearly spent to yellow for a new one.
pub const life = Scale {
  stops: [[68, 1, 84], [59, 82, 139], [33, 145, 140], [94, 201, 98], [253, 231, 37]],
}

// From dark blue for the weakest block to white for the strongest.
pub const strength = Scale {
  stops: [[8, 40, 96], [28, 100, 170], [88, 160, 208], [176, 210, 232], [244, 249, 255]],
}

// It isn't in any scale, so that a single retired block stands out.
pub const retired = colors.rgb(255, 59, 48)

// Returns the color at a position from 0 to 1.
pub fn Scale.at(self, position: F64) -> Color {
  require 0.0 <= position <= 1.0

  stop = (position * 4.0).floor().to_int_clamped(0, 3)
  along = position * 4.0 - F64(stop)
  (from, to) = (@stops[stop], @stops[stop + 1])
  colors.rgb(mix(from[0], to[0], along), mix(from[1], to[1], along), mix(from[2], to[2], along))
}

fn mix(from: u8, to: u8, along: F64) -> u8 {
  u8((F64(from) + (F64(to) - F64(from)) * along).round().to_int_clamped(0, 255))
}

test "a scale passes through its stops, and blends between them" {
  expect life.at(0.0) == colors.rgb(68, 1, 84)
  expect life.at(0.125) == colors.rgb(64, 42, 112)
  expect life.at(0.5) == colors.rgb(33, 145, 140)
  expect life.at(1.0) == colors.rgb(253, 231, 37)
}
