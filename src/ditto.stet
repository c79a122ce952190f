// Finds a ditto mark in a catalog. To CSV, it opens a quoted cell that swallows all that follows,
// up to the next mark.
//
// This looks at the text and not at the CSV reader's cells, because a mark often leaves no row that
// can be read, and the reader would then blame a later line.

// `row_start` is where the mark's row begins in the text. That may be on an earlier line.
pub data Ditto { line: Int, row_start: Size }

pub fn first_in(text: Str) -> Ditto? {
  start = text.size - text.trim_prefix("\u{feff}").size
  var row_start: Size = 0, at = start
  while at < text.size {
    unquoted = text.bytes[at..][..try text.bytes[at..].find('"')]
    if unquoted.find_last('\n') is some(i) { row_start = at + i + 1 }

    // The CSV reader refuses a quote in the middle of a cell, and that mistake comes first.
    quote = at + unquoted.size
    if quote > start and text[quote - 1] is not ',' | '\n' { return none }

    cell = quoted_cell(text.bytes[quote + 1..])
    if is_ditto(cell) {
      return Ditto { line: text[..quote].count("\n") + 1, row_start }
    }

    at = quote + cell.size + 2
  }

  none
}

// Returns what comes before the closing quote, or all of `rest` if there's none.
fn quoted_cell(rest: [u8]) -> [u8] {
  var end = rest.find_or_end('"')
  while rest[end..].starts_with(`""`) { end += 2 + rest[end + 2..].find_or_end('"') }
  rest[..end]
}

// The cell runs over more than one line, and what follows its opening quote is how a cell ends.
fn is_ditto(cell: [u8]) -> Bool {
  cell.first_where(byte => byte != ' ') is some(',' | '\r' | '\n')
    and (cell.has('\n') or cell.has('\r'))
}
