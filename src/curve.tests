test "every step gives the table's entry, on every kind of processor" {
  for first in -32_768..32_768 by lane_count {
    found = fractions([lanes.signed(k => i16(first + k))])[0]
    for k, fraction in found {
      expect fraction == cumulative[(middle + first + k).clamp(0, steps)]
    }
  }
}
