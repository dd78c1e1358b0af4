// Refuses a row, or a header, that may have another row inside it. CSV reads two ditto marks as the
// quotes around one cell, which then has the rows between them.
import ./editions { Edition }
import ./problems { Fault }

// True if, between its commas and line breaks, a cell has a pin and a zone of both editions.
pub spec fn looks_like_row(cell: [u8], old_edition: Edition, new_edition: Edition) -> Bool {
  pieces = cell.split_where(byte => byte is ',' | '\n' | '\r')
  (any piece in pieces {
    piece.trim().equals_no_case_ascii("wall") or piece.trim().equals_no_case_ascii("instant")
  })
    and any piece in pieces {
      any name, _ in old_edition.zones { name == piece.trim() and new_edition.zones.has(name) }
    }
}

pub spec fn swallows_row(cells: [Text], old_edition: Edition, new_edition: Edition) -> Bool {
  any cell in cells { looks_like_row(cell, old_edition, new_edition) }
}

fn names_pin(piece: [u8]) -> Bool {
  piece.trim().equals_no_case_ascii("wall") or piece.trim().equals_no_case_ascii("instant")
}

fn names_zone(piece: [u8], old_edition: Edition, new_edition: Edition) -> Bool {
  piece.trim().utf8() is some(name) and old_edition.zones.has(name) and new_edition.zones.has(name)
}

pub fn check(multiline_cells: [Text], old_edition: Edition, new_edition: Edition) {
  claim fails == swallows_row(multiline_cells, old_edition, new_edition)

  for cell in multiline_cells {
    pieces = cell.bytes.split_where(byte => byte is ',' | '\n' | '\r')
    if pieces.any(names_pin) and pieces.any(piece => names_zone(piece, old_edition, new_edition)) {
      fail Fault {
        message: "a quote may have swallowed a row, since a cell of several lines has a pin and a "
          + "zone in it",
      }
    }
  }
}
