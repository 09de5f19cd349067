// A faster way to read rows that have no quotes and no mistakes. It gives up on any others, and
// leaves their whole piece to `Columns.read`.
import masks
import ./gaps { Fix, Instant }
import ./ground { Coordinate, Point }
import ./rows { Columns, Rows, parse_coordinate, parse_time }

inline fn is_special(byte: u8) -> Bool {
  (byte == ',') | (byte == '\n') | (byte == '\r') | (byte == '"')
}

// Returns a bit for each of the next 64 bytes that's special.
inline fn specials_from(bytes: [u8], at: Size) -> u64 {
  if at <= bytes.size - 64 { return masks.bitmask_x64(k => is_special(bytes[at + k])) }

  var found = u64(0)
  for k, byte in bytes[at..] { found |= u64(Int(is_special(byte))) << k }
  found
}

// Finds where each cell starts, and one past where the last ends. Returns the next row's start.
inline fn split_row(bytes: [u8], at: Size, edit starts: [Size]) -> Size? {
  var window = at, specials = specials_from(bytes, at), end = at, last = u8(',')
  starts[0] = at
  for edit start in starts[1..] {
    if last != ',' { return none }
    while specials == 0 {
      window += 64
      if window >= bytes.size { return none }
      specials = specials_from(bytes, window)
    }

    end = window + masks.first_set_bit(specials)
    specials = masks.clear_first_set_bit(specials)
    (last, start) = (bytes[end], end + 1)
  }

  if last == '\n' {
    end + 1
  } else if last == '\r' and bytes.get(end + 1) == '\n' {
    end + 2
  } else {
    none
  }
}

const zeros: u64 = 0x3030_3030_3030_3030

// Whether each byte is at most 9.
inline fn are_digits(word: u64) -> Bool {
  (word | (word +% 0x7676_7676_7676_7676)) & 0x8080_8080_8080_8080 == 0
}

inline fn coordinate_in(text: Str, start: Size, end: Size) -> Coordinate? {
  if 1 <= end - start <= 8 and start <= text.size - 8 {
    digits = (text.bytes.load_le64(start) ^ zeros) <<% (64 - 8 * (end - start))
    if are_digits(digits) {
      twos = ((digits *% (10 * 256 + 1)) >> 8) & 0x00ff_00ff_00ff_00ff
      fours = ((twos *% (100 * 65_536 + 1)) >> 16) & 0x0000_ffff_0000_ffff
      return Int((fours *% ((10_000 << 32) + 1)) >> 32)
    }
  }

  parse_coordinate(text[start..end])
}

// The first 11 bytes of the last time like 2024-03-01T06:00:00Z, and when its day began.
type Day { head: u64, tail: u32, start: Instant }

// Returns the seconds in eight bytes like 06:00:00.
inline fn time_of_day(word: u64) -> Int? {
  digits = word ^ 0x3030_3a30_303a_3030
  if not are_digits(digits) or digits & 0x0000_ff00_00ff_0000 != 0 { return none }

  twos = digits *% 10 +% (digits >> 8)
  (hour, minute, second) = (u8.wrap(twos), u8.wrap(twos >> 24), u8.wrap(twos >> 48))
  if hour < 24 and minute < 60 and second < 60 {
    Int(hour) * 3600 + Int(minute) * 60 + second
  } else {
    none
  }
}

inline fn time_in(text: Str, start: Size, end: Size, edit last: Day?) -> Instant? {
  cell = text.bytes[start..end]
  if cell.size == 20 and cell[19] == 'Z' and time_of_day(cell.load_le64(11)) is some(seconds) {
    (head, tail) = (cell.load_le64(0), cell.load_le32(7))
    if last is some(day) and day.head == head and day.tail == tail { return day.start + seconds }

    instant = try parse_time(text[start..end])
    last = Day { head, tail, start: instant - seconds }
    return instant
  }

  parse_time(text[start..end])
}

// A name of under 16 bytes, followed by its size, and its herd's position in the map.
type ShortName { low: u64 = 0, high: u64 = 0, position: Int = 0 }

const name_slots = 1024

fn position_of(name: Str, edit by_herd: Map<Text, List<Fix>>) -> Int? {
  if name.is_blank() { none } else { by_herd.position_or_insert(name.trim(), []) }
}

inline fn first_bytes(word: u64, count: Int) -> u64 {
  if count >= 8 { word } else { word & ((u64(1) << (8 * max(count, 0))) - 1) }
}

inline fn herd_in(
  text: Str,
  start: Size,
  end: Size,
  edit recent: [ShortName; name_slots],
  edit by_herd: Map<Text, List<Fix>>,
) -> Int? {
  size = end - start
  if not (1 <= size < 16) or start > text.size - 16 {
    return position_of(text[start..end], edit by_herd)
  }

  low = first_bytes(text.bytes.load_le64(start), size)
  high = first_bytes(text.bytes.load_le64(start + 8), size - 8) | (u64(size) << 56)
  edit known = recent[Int(((low ^ high.rotate_left(13)) *% 0x9e37_79b9_7f4a_7c15) >> 54)]
  if known.low != low or known.high != high {
    known = ShortName { low, high, position: try position_of(text[start..end], edit by_herd) }
  }

  known.position
}

pub simd fn read(text: Str, columns: Columns) -> Rows? {
  var by_herd = Map<Text, List<Fix>>(), lines = 0, at: Size = 0
  var starts = List<Size>.filled(columns.count + 1, 0)
  var day: Day? = none, names = [ShortName {}; name_slots]
  while at < text.size {
    at = try split_row(text.bytes, at, edit starts)
    herd = try herd_in(
      text,
      starts[columns.herd],
      starts[columns.herd + 1] - 1,
      edit names,
      edit by_herd,
    )
    time = try time_in(text, starts[columns.time], starts[columns.time + 1] - 1, edit day)
    x = try coordinate_in(text, starts[columns.x], starts[columns.x + 1] - 1)
    y = try coordinate_in(text, starts[columns.y], starts[columns.y + 1] - 1)
    by_herd.value_at(herd).push(Fix { time, place: Point { x, y } })
    lines += 1
  }

  Rows { by_herd, lines }
}
