// Sets each field of a repair beside what the directory says of it, for the doubts to look at.

import ./directory { Entry }
import ./marc { Number, field_terminator }
import ./measures { Piece }
import ./search { Candidate }

// An entry with its declared position, the text that the repair gives it, and the byte after that.
pub data Placed { entry: Entry, position: Number?, text: [u8], next_byte: u8? }

pub fn Placed.is_closed(self) -> Bool { @next_byte == field_terminator }

pub fn Placed.piece(self) -> Piece { measures.piece_of(@entry, @text) }

// Returns the candidate's fields, in the order that they're stored.
pub fn placed_by(candidate: Candidate, stretch: [u8]) -> List<Placed> {
  proved require candidate.reads(stretch)

  fields = candidate.reading.fields
  List.filled_by(fields.size, i => Placed {
    entry: candidate.layout.entries[i],
    position: marc.field_position(stretch, fields[i].entry),
    text: stretch[fields[i].start..fields[i].end],
    next_byte: stretch.get(fields[i].end),
  })
}
