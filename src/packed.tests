import ./ground { max_meters }

test "any fixes come back as they were" (fixes: List<Fix>) { expect unpack(pack(fixes)) == fixes }

test "the most distant times and places fit in one block" {
  first = Fix { time: -62_167_219_200, place: Point { x: max_meters, y: -max_meters } }
  last = Fix { time: 253_402_300_799, place: Point { x: -max_meters, y: max_meters } }
  fixes =
    List.filled_by(17, n => if n % 2 == 0 { Fix { ..first, time: first.time + n } } else { last })
  expect unpack(pack(fixes)) == fixes
}

test "linked blocks have each gap once" {
  count = each(1, max_fixes, max_fixes + 1, 2 * max_fixes + 9)
  fixes =
    List.filled_by(count, n => Fix { time: 3600 * (n + n / 7), place: Point { x: n * n, y: -n } })
  var blocks = pack(fixes)
  link(edit blocks)
  expect blocks.flat_map(block => copy block.fixes()[1..]) == fixes[1..]
  expect blocks.all(block => block.is_rising and block.bits.size <= 5 * Int(block.size) + 8)
}
