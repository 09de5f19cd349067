// Reads a text in pieces, as main reads a file.
import ./rows
import ./tracks { Collector, Piece, Track }

pub fn parse(text: Str, piece_bytes: Size = 1 << 16) -> List<Track> {
  var at = rows.end_of_header(text) else text.size
  var collector = Collector(text[..at]), buffered = at
  while at < text.size {
    buffered += piece_bytes
    end = if buffered > text.size {
      text.size
    } else {
      at + (rows.end_of_rows(text.bytes[at..buffered]) else continue)
    }

    collector.add(Piece(text[at..end], collector.columns))
    at = end
  }

  collector.finish()
}
