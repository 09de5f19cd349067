// Joins the pieces of a file of fixes into a track for each herd.
import parallel
import ./bare_rows
import ./gaps { Fix }
import ./packed { Block, fixes_in }
import ./rows { Columns, Problem }

// A herd's fixes, in order of time and without repeats.
pub type Track { pub readonly herd: Text, pub readonly blocks: List<Block> }
  claim is_sorted_out(fixes_in(@blocks))

  // Its blocks have each of its gaps once, in order.
  claim @blocks.flat_map(block => block.gaps()) == gaps.between(fixes_in(@blocks))
  claim every block in @blocks { gaps.is_in_order(block.ends()) }

pub spec fn Track.fixes(self) -> List<Fix> { fixes_in(@blocks) }

// Two positions at one time go from west to east, and then from south to north.
pub spec fn is_sorted_out(fixes: [Fix]) -> Bool {
  every i in 1..fixes.size {
    (a, b) = (fixes[i - 1], fixes[i])
    (a.time, a.place.x, a.place.y) < (b.time, b.place.x, b.place.y)
  }
}

fn is_rising(blocks: [Block]) -> Bool {
  claim if result { gaps.is_rising(fixes_in(blocks)) }

  for at in 1..blocks.size {
    before = blocks[at - 1]
    if before.fix(before.size - 1).time >= blocks[at].fix(0).time { return false }
  }

  proof if blocks.all(block => block.is_rising) { rising_blocks_join(blocks) }
  blocks.all(block => block.is_rising)
}

proof fn rising_blocks_join(blocks: [Block]) {
  require every block in blocks { block.is_rising }
  require every i in 1..blocks.size {
    blocks[i - 1].own[blocks[i - 1].size - 1].time < blocks[i].own[0].time
  }

  decreases blocks.size

  claim gaps.is_rising(fixes_in(blocks))

  if blocks.size > 1 {
    rising_blocks_join(blocks[1..])
    prove fixes_in(blocks) == blocks[0].own + fixes_in(blocks[1..])
    prove fixes_in(blocks[1..]) == blocks[1].own + fixes_in(blocks[2..])
  }
}

// The fixes may be in any order.
pub fn Track.new(take herd: Text, take blocks: List<Block>) -> Track {
  claim result.herd == old herd
  claim every fix: Fix { result.fixes().has(fix) == fixes_in(old blocks).has(fix) }

  if not is_rising(blocks) {
    var fixes = packed.unpack(blocks)

    // Ties are broken by position, so that the order of the rows never matters.
    fixes.sort_by(fix => (fix.time, fix.place.x, fix.place.y))
    fixes.dedup()
    blocks = packed.pack(fixes)
  }

  packed.link(edit blocks)
  Track { herd, blocks }
}

// Some of a herd's fixes, in the file's order: first those in blocks, and then any loose ones.
type Pile { blocks: List<Block> = [], loose: List<Fix> = [] }

spec fn Pile.fixes(self) -> List<Fix> { fixes_in(@blocks) + @loose }

// If there are many herds, a piece has too few of each one's fixes to be worth a block.
const least_per_block = 64

fn Pile.new(fixes: [Fix]) -> Pile {
  claim result.fixes() == fixes

  if fixes.size < least_per_block {
    Pile { loose: fixes }
  } else {
    Pile { blocks: packed.pack(fixes) }
  }
}

fn Pile.pack(edit self) {
  claim @fixes() == old @fixes() and @loose == []

  @blocks.append(packed.pack(replace(edit @loose, [])))
}

fn Pile.append(edit self, take later: Pile) {
  claim @fixes() == old @fixes() + (old later).fixes()

  if not later.blocks.is_empty() or @loose.size >= least_per_block { @pack() }
  @loose.extend(later.loose)
  @blocks.append(later.blocks)
}

pub type Piece { by_herd: List<(Text, Pile)> = [], lines: Int = 0, problem: Problem? = none }

// There are no columns if the header was refused.
pub fn Piece.new(text: Str, columns: Columns?) -> Piece {
  known = columns else return Piece {}
  found = (bare_rows.read(text, known) else known.read(text)) catch problem {
    return Piece { problem }
  }

  Piece {
    by_herd: found.by_herd.map((herd, fixes) => (copy herd, Pile(fixes))),
    lines: found.lines,
  }
}

// A problem doesn't stop the reading, since a file that isn't UTF-8 is reported as that instead.
pub type Collector {
  pub readonly columns: Columns? = none,
  by_herd: Map<Text, Pile> = Map(),
  lines: Int = 0,
  first_problem: Problem? = none,
}

pub fn Collector.new(header: Str) -> Collector {
  columns = Columns.find(header) catch problem { return Collector { first_problem: problem } }
  Collector { columns, lines: header.count("\n") }
}

// The pieces have to come in the file's order.
pub fn Collector.add(edit self, take piece: Piece) {
  if @first_problem is none and piece.problem is some(problem) {
    @first_problem = Problem { ..problem, line: @lines + problem.line }
  }

  @lines += piece.lines
  for (herd, pile) in take piece.by_herd { @by_herd.get_or_insert(herd, Pile {}).append(pile) }
}

// The rows may have come in any order, and the tracks are in order of name.
pub fn Collector.finish(take self) -> List<Track> {
  if @first_problem is some(problem) { fail problem }

  var herds = List<(Text, List<Block>)>()
  for herd, edit pile in @by_herd {
    pile.pack()
    herds.push((herd, replace(edit pile.blocks, [])))
  }

  // Each part is one herd, whose blocks move into its track.
  herds.sort_by(entry => entry.0[..])
  bounds = List.filled_by(herds.size + 1, at => at)
  parallel.map_parts(
    edit herds,
    bounds,
    (_, edit one) => Track(one[0].0, replace(edit one[0].1, [])),
  )
}
