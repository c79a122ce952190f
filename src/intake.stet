// Surveys a catalog as it's read, a piece on each core.
import cores
import io
import parallel
import csv/split
import ./catalog
import ./driveline { Driveline }
import ./names
import ./pieces { Header }
import ./results { Page, Results }
import ./survey { Survey }

pub data Scanned { survey: Survey, results: Results }

pub spec fn Scanned.is_for(self, driveline: Driveline) -> Bool {
  identical(@survey.driveline, driveline) and @results.are_from(@survey)
}

// Only the ladder's height depends on this guess.
const usual_row_size = 40

// Small pieces keep all the cores busy, and large ones fill more of the solver's lanes.
fn piece_size(catalog_size: Size) -> Size { (catalog_size / 16).clamp(8 * 1024, 96 * 1024) }

const couplings_per_page = 2048

// Below this size, starting the cores that can read costs more than it saves.
const smallest_to_stream = 512 * 1024

// A page keeps its own groups until it's added to the results, so only this many are made at once.
const pieces_at_once = 64

// A large file is never held whole, unless it has a mistake. A pipe can't be read again to find the
// mistake, so it always is.
pub fn file(driveline: Driveline, path: Path, requested: [Text]) -> Scanned {
  claim if succeeds { result.is_for(driveline) }

  size = size_on_disk(path)
  if size < smallest_to_stream { return text(driveline, io.read_text(path), requested) }

  survey = Survey.new(driveline, size / usual_row_size)
  results = streamed(survey, path, piece_size(size), requested) catch _ { none }
  Scanned { results: results else plainly(survey, io.read_text(path), requested), survey }
}

// It's 0 for anything but a plain file. If there's a fault, reading the file will report it.
fn size_on_disk(path: Path) -> Size {
  found = io.stat(path) catch _ { return 0 }
  if found is some(stat) and stat.kind is :file { stat.size } else { 0 }
}

fn streamed(survey: Survey, path: Path, size: Size, requested: [Text]) -> Results? {
  claim if succeeds and result is some(found) { found.are_from(survey) }

  opened = io.open(path)
  opened.fail_if_changed(() => read_in_pieces(survey, opened, size, requested))
}

fn read_in_pieces(survey: Survey, opened: io.File, size: Size, requested: [Text]) -> Results? {
  claim if succeeds and result is some(found) { found.are_from(survey) }

  end = opened.size()
  first_line = bytes_between(opened, 0, line_start(opened, 1, end))
  header = try Header.read(first_line, survey.has_pulses())
  starts = List.filled_by((end - header.line.size).ceil_div(size), i => header.line.size + i * size)
  var results = Results.new(survey)
  for batch in starts.chunks(pieces_at_once) {
    results.add_pages(pages_at(survey, header, opened, batch, size, end, requested))
  }

  if is_whole_catalog(results) { results } else { none }
}

// Each page has the lines that begin within `size` bytes of its start.
fn pages_at(
  survey: Survey,
  header: Header,
  opened: io.File,
  starts: [Int],
  size: Size,
  end: Size,
  requested: [Text],
) -> List<Page> {
  claim if succeeds { are_pages_from(survey, result) }

  cores.map(starts, start => {
    piece =
      bytes_between(opened, line_start(opened, start, end), line_start(opened, start + size, end))
    page_of(survey, header, piece, requested)
  })
}

// Returns where the first line starts that isn't before `from`, or else the file's end.
fn line_start(opened: io.File, from: Size, end: Size) -> Size {
  for at in from - 1..end by 512 {
    if bytes_between(opened, at, min(at + 512, end)).find('\n') is some(i) { return at + i + 1 }
  }

  end
}

fn bytes_between(opened: io.File, start: Size, end: Size) -> List<u8> {
  opened.read_exact(start, end - start) else fail Unreadable {}
}

// `requested` has the names of the couplings to keep whole.
fn text(driveline: Driveline, whole: Str, requested: [Text]) -> Scanned {
  claim if succeeds { result.is_for(driveline) }

  survey = Survey.new(driveline, whole.size / usual_row_size)
  results = in_pieces(survey, whole.bytes, piece_size(whole.size), requested)
    else plainly(survey, whole, requested)
  Scanned { survey, results }
}

fn in_pieces(survey: Survey, whole: [u8], size: Size, requested: [Text]) -> Results? {
  claim if result is some(found) { found.are_from(survey) }

  header = try Header.read(whole, survey.has_pulses())
  pages = pages_in(survey, header, whole[header.line.size..], size, requested) catch _ {
    return none
  }

  var results = Results.new(survey)
  results.add_pages(pages)
  if is_whole_catalog(results) { results } else { none }
}

fn pages_in(
  survey: Survey,
  header: Header,
  rows: [u8],
  size: Size,
  requested: [Text],
) -> List<Page> {
  claim if succeeds { are_pages_from(survey, result) }

  bounds = [0] + split.split_offsets(rows, size) + [rows.size]
  parallel.filled_by(
    bounds.size - 1,
    i => page_of(survey, header, rows[bounds[i]..bounds[i + 1]], requested),
  )
}

spec fn are_pages_from(survey: Survey, pages: [Page]) -> Bool {
  every page in pages { identical(page.contest.survey, survey) }
}

// A piece has a mistake, or can't be read apart from the others.
type Unreadable {}

fn page_of(survey: Survey, header: Header, piece: [u8], requested: [Text]) -> Page {
  claim if succeeds { identical(result.contest.survey, survey) }
  claim if succeeds {
    header.couplings_in(piece) is some(all) and identical(result.contest.couplings(), all)
  }

  couplings = header.couplings_in(piece) else fail Unreadable {}
  Page.new(survey, couplings, requested)
}

// Checks the rules that no piece can check by itself.
fn is_whole_catalog(results: Results) -> Bool {
  not results.contest.is_empty() and names.are_surely_distinct(results.names)
}

// This is what finds a catalog's first mistake.
fn plainly(survey: Survey, whole: Str, requested: [Text]) -> Results {
  claim if succeeds { result.are_from(survey) }
  claim if succeeds {
    identical(result.contest.couplings(), catalog.parse_whole(whole, survey.has_pulses()))
  }

  couplings = catalog.parse_whole(whole, survey.has_pulses())
  chunks = couplings.chunks(couplings_per_page).list()
  pages = parallel.map(chunks, chunk => Page.new(survey, chunk, requested))
  prove identical(
    pages.flat_map(page => page.contest.couplings()),
    chunks.flat_map(chunk => chunk),
  ) by {
    flat_map_same(pages, page => page.contest.couplings(), chunks, chunk => chunk)
  }

  var results = Results.new(survey)
  results.add_pages(pages)
  results
}
