// Surveys a catalog as it's read, a piece on each core.
import parallel
import csv/split
import ./catalog
import ./driveline { Driveline }
import ./names
import ./pieces { Header }
import ./results { Page, Results }
import ./survey { Survey }

pub data Scanned { survey: Survey, results: Results }

// Only the ladder's height depends on this guess.
const usual_row_size = 40

// Small pieces keep all the cores busy, and large ones fill more of the solver's lanes.
fn piece_size(catalog_size: Size) -> Size { (catalog_size / 16).clamp(8 * 1024, 96 * 1024) }

const couplings_per_page = 2048

// `requested` is the name of a coupling to keep whole.
pub fn text(driveline: Driveline, whole: Str, requested: Str?) -> Scanned {
  survey = Survey.new(driveline, whole.size / usual_row_size)
  results = in_pieces(survey, whole.bytes, piece_size(whole.size), requested)
    else plainly(survey, whole, requested)
  Scanned { survey, results }
}

fn in_pieces(survey: Survey, whole: [u8], size: Size, requested: Str?) -> Results? {
  header = try Header.read(whole)
  rows = whole[header.line.size..]
  bounds = [0] + split.split_offsets(rows, size) + [rows.size]
  pages = parallel.filled_by(
    bounds.size - 1,
    i => page_of(survey, header, rows[bounds[i]..bounds[i + 1]], requested),
  ) catch _ {
    return none
  }

  var results = Results.new()
  for page in take pages {
    if take page is some(surveyed) { results.add(surveyed) }
  }

  if is_whole_catalog(results) { results } else { none }
}

// A piece has a mistake, or can't be read apart from the others.
type Unreadable {}

// It's none if the piece has only blank lines.
fn page_of(survey: Survey, header: Header, piece: [u8], requested: Str?) -> Page? {
  couplings = header.couplings_in(piece) else fail Unreadable {}
  if couplings.is_empty() { none } else { Page.new(survey, couplings, requested) }
}

// Checks the rules that no piece can check by itself.
fn is_whole_catalog(results: Results) -> Bool {
  not results.names.is_empty() and names.are_surely_distinct(results.names)
}

// This is what finds a catalog's first mistake.
fn plainly(survey: Survey, whole: Str, requested: Str?) -> Results {
  couplings = catalog.parse(whole)
  pages = parallel.map(
    couplings.chunks(couplings_per_page).list(),
    page => Page.new(survey, page, requested),
  )
  var results = Results.new()
  for page in take pages { results.add(page) }
  results
}
