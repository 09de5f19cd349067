import sim

const layout = Columns { count: 5, herd: 3, time: 1, x: 4, y: 0 }

const sample = """
  34881,2020-01-01T00:00:00Z,,herd-1,327332
  0,2020-01-01T23:59:59Z,7,herd-10,99999999\r
  -2.6,2020-01-01T19:50:50Z,{"a long note ".repeat(12)}, herd-1 ,100000000
  7,2020-01-01T03:00:05.9+03:00,,the zèbres of the north, 1e3
  00000012,2020-02-29T03:00:05Z,,fifteen letters,+4
  12,2020-02-29T03:00:06Z,,fifteen letterS,4
  12,2020-02-29T03:00:07Z,,herd-1,4

  """

fn check_against_plain(text: Str) {
  if read(text, layout) is some(found) { expect found == layout.read(text) }
}

expect read(sample, layout) == layout.read(sample)

test "with any one byte changed or cut, it gives the plain answer or gives up" {
  for at in 0..sample.size {
    for byte in "\n\r\t\" ,-./0369:TZz\u{0}".bytes {
      var bytes = copy sample.bytes
      bytes[at] = byte
      if bytes.utf8() is some(text) { check_against_plain(text) }
    }

    if sample.bytes[..at].utf8() is some(text) { check_against_plain(text) }
  }
}

fn any_number() -> Text {
  sim.one_of(["{Sim.below(10)}", "{Sim.below(100_000_002)}", "-{Sim.below(999)}", "0.5"])
}

test "generated rows give the plain answer" (names: [u8; 6], gaps: [u16; 6], start: i32) {
  var text = "", now = Int(start)
  for at, name in names {
    now += gaps[at]
    text.add(
      "{any_number()},{Moment.from_seconds(now)},,{"h".repeat(name % 18)}{name % 4},{any_number()}\n"
    )
  }

  check_against_plain(text)
}

// There are more names than slots, so some have to share one.
test "herds are kept apart, wherever their names differ" {
  (before, after) =
    each(("", ""), ("", "-elephants"), ("herd", ""), ("elephant-", ""), ("the elephant", ""))
  names = List.filled_by(name_slots + 1, n => "{before}{n}{after}")
  text = (names + names).map(name => "1,2020-01-01T00:00:00Z,,{name},2\n").join("")
  found = read(text, layout) else panic("these rows are bare")
  expect found.by_herd.keys() == names
  expect found.by_herd.all((_, fixes) => fixes.size == 2)
}

test "a name's length counts, even if it ends in zero bytes" {
  names = List.filled_by(18, n => "a{"\u{0}".repeat(n)}")
  text = (names + names).map(name => "1,2020-01-01T00:00:00Z,,{name},2\n").join("")
  expect read(text, layout) == layout.read(text)
}

// Such names may not share a slot by chance, so the first one is put in them all.
test "no name is taken for one that differs from it by a bit" {
  for size in 1..=17 {
    for bit in 0..8 * size {
      if bit % 8 == 7 { continue }
      var other = List.filled(size, u8('h'))
      other[bit / 8] ^= u8(1) << (bit % 8)
      text = "{"h".repeat(size)}{other.utf8_lossy()}{",".repeat(16)}"

      var recent = [ShortName {}; name_slots], by_herd = Map<Text, List<Fix>>()
      expect herd_in(text, 0, size, edit recent, edit by_herd) == 0
      if recent.first_where(known => known.low != 0) is some(known) { recent.fill(copy known) }
      expect herd_in(text, size, 2 * size, edit recent, edit by_herd) == 1
    }
  }
}

test "any two digits in a time give the plain answer, on a day that has been seen" {
  for n in 0..100 {
    digits = n.zero_pad(2)
    for clock in ["{digits}:00:00", "00:{digits}:00", "23:59:{digits}"] {
      check_against_plain("1,2020-01-01T06:00:00Z,,a,2\n1,2020-01-01T{clock}Z,,a,2\n")
    }
  }
}
