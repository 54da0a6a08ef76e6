// What claims say of a list of offsets or positions.

// In order, and with none twice.
pub spec fn is_rising(offsets: [Size]) -> Bool {
  every later in 0..offsets.size {
    every earlier in 0..later { offsets[earlier] < offsets[later] }
  }
}
