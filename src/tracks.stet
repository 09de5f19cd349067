// Joins the pieces of a file of fixes into a track for each herd.
import ./bare_rows
import ./packed { Block }
import ./rows { Columns, Problem }

// A herd's fixes, in order of time and without repeats.
pub type Track { pub readonly herd: Text, pub readonly blocks: List<Block> }

fn is_rising(blocks: [Block]) -> Bool {
  for at in 1..blocks.size {
    before = blocks[at - 1]
    if before.fix(before.size - 1).time >= blocks[at].fix(0).time { return false }
  }

  blocks.all(block => block.is_rising)
}

// The fixes may be in any order.
pub fn Track.new(take herd: Text, take blocks: List<Block>) -> Track {
  if not is_rising(blocks) {
    var fixes = packed.unpack(blocks)

    // Ties are broken by position, so that the order of the rows never matters.
    fixes.sort_by(fix => (fix.time, fix.place.x, fix.place.y))
    fixes.dedup()
    blocks = packed.pack(fixes)
  }

  packed.link(edit blocks)
  Track { herd, blocks }
}

pub type Piece { by_herd: List<(Text, List<Block>)> = [], lines: Int = 0, problem: Problem? = none }

// There are no columns if the header was refused.
pub fn Piece.new(text: Str, columns: Columns?) -> Piece {
  known = columns else return Piece {}
  found = (bare_rows.read(text, known) else known.read(text)) catch problem {
    return Piece { problem }
  }

  Piece {
    by_herd: found.by_herd.map((herd, fixes) => (copy herd, packed.pack(fixes))),
    lines: found.lines,
  }
}

// A problem doesn't stop the reading, since a file that isn't UTF-8 is reported as that instead.
pub type Collector {
  pub readonly columns: Columns? = none,
  by_herd: Map<Text, List<Block>> = Map(),
  lines: Int = 0,
  first_problem: Problem? = none,
}

pub fn Collector.new(header: Str) -> Collector {
  columns = Columns.find(header) catch problem { return Collector { first_problem: problem } }
  Collector { columns, lines: header.count("\n") }
}

// The pieces have to come in the file's order.
pub fn Collector.add(edit self, take piece: Piece) {
  if @first_problem is none and piece.problem is some(problem) {
    @first_problem = Problem { ..problem, line: @lines + problem.line }
  }

  @lines += piece.lines
  for (herd, blocks) in take piece.by_herd { @by_herd.get_or_insert(herd, []).append(blocks) }
}

// The rows may have come in any order, and the tracks are in order of name.
pub fn Collector.finish(take self) -> List<Track> {
  if @first_problem is some(problem) { fail problem }

  var tracks = List<Track>()
  for herd, blocks in take @by_herd { tracks.push(Track { herd, blocks }) }
  tracks.sort_by(track => track.herd[..])
  tracks.parallel_each((_, edit track) => {
    track = Track(track.herd, replace(edit track.blocks, []))
  })

  tracks
}
