// Joins the pieces of a file of fixes into a track for each herd.
import ./bare_rows
import ./gaps { Fix }
import ./packed { Block }
import ./rows { Columns, Problem }

// A herd's fixes, in order of time and without repeats.
pub type Track { pub readonly herd: Text, pub readonly blocks: List<Block> }

fn is_rising(blocks: [Block]) -> Bool {
  for at in 1..blocks.size {
    before = blocks[at - 1]
    if before.fix(before.size - 1).time >= blocks[at].fix(0).time { return false }
  }

  blocks.all(block => block.is_rising)
}

// The fixes may be in any order.
pub fn Track.new(take herd: Text, take blocks: List<Block>) -> Track {
  if not is_rising(blocks) {
    var fixes = packed.unpack(blocks)

    // Ties are broken by position, so that the order of the rows never matters.
    fixes.sort_by(fix => (fix.time, fix.place.x, fix.place.y))
    fixes.dedup()
    blocks = packed.pack(fixes)
  }

  packed.link(edit blocks)
  Track { herd, blocks }
}

// Some of a herd's fixes, in the file's order: first those in blocks, and then any loose ones.
type Pile { blocks: List<Block> = [], loose: List<Fix> = [] }

// If there are many herds, a piece has too few of each one's fixes to be worth a block.
const least_per_block = 64

fn Pile.new(fixes: [Fix]) -> Pile {
  if fixes.size < least_per_block {
    Pile { loose: fixes }
  } else {
    Pile { blocks: packed.pack(fixes) }
  }
}

fn Pile.pack(edit self) { @blocks.append(packed.pack(replace(edit @loose, []))) }

fn Pile.append(edit self, take later: Pile) {
  if not later.blocks.is_empty() or @loose.size >= least_per_block { @pack() }
  @loose.extend(later.loose)
  @blocks.append(later.blocks)
}

pub type Piece { by_herd: List<(Text, Pile)> = [], lines: Int = 0, problem: Problem? = none }

// There are no columns if the header was refused.
pub fn Piece.new(text: Str, columns: Columns?) -> Piece {
  known = columns else return Piece {}
  found = (bare_rows.read(text, known) else known.read(text)) catch problem {
    return Piece { problem }
  }

  Piece {
    by_herd: found.by_herd.map((herd, fixes) => (copy herd, Pile(fixes))),
    lines: found.lines,
  }
}

// A problem doesn't stop the reading, since a file that isn't UTF-8 is reported as that instead.
pub type Collector {
  pub readonly columns: Columns? = none,
  by_herd: Map<Text, Pile> = Map(),
  lines: Int = 0,
  first_problem: Problem? = none,
}

pub fn Collector.new(header: Str) -> Collector {
  columns = Columns.find(header) catch problem { return Collector { first_problem: problem } }
  Collector { columns, lines: header.count("\n") }
}

// The pieces have to come in the file's order.
pub fn Collector.add(edit self, take piece: Piece) {
  if @first_problem is none and piece.problem is some(problem) {
    @first_problem = Problem { ..problem, line: @lines + problem.line }
  }

  @lines += piece.lines
  for (herd, pile) in take piece.by_herd { @by_herd.get_or_insert(herd, Pile {}).append(pile) }
}

// The rows may have come in any order, and the tracks are in order of name.
pub fn Collector.finish(take self) -> List<Track> {
  if @first_problem is some(problem) { fail problem }

  var tracks = List<Track>()
  for herd, edit pile in @by_herd {
    pile.pack()
    tracks.push(Track { herd, blocks: replace(edit pile.blocks, []) })
  }

  tracks.sort_by(track => track.herd[..])
  tracks.parallel_each((_, edit track) => {
    track = Track(track.herd, replace(edit track.blocks, []))
  })

  tracks
}
