// Surveys a catalog as it's read, by one of three routes.
//
// - `file_in_pieces` streams a large file, with a piece on each core, and never holds it whole.
// - `text_in_pieces` does the same for a text that's in memory: a small file's, or a pipe's.
// - `text_row_by_row` is what's left when either of those gives up. It's the slowest, but it reads
//   any catalog, and it alone can say what's wrong with one.
import cores
import io
import parallel
import csv/split
import ./catalog
import ./driveline { Driveline }
import ./names
import ./pieces { Header }
import ./results { Page, Results }
import ./survey { Survey }

pub data Scanned { survey: Survey, results: Results }

pub spec fn Scanned.is_for(self, driveline: Driveline) -> Bool {
  identical(@survey.driveline, driveline) and @results.are_from(@survey)
}

// What every route works with. Only a few figures are kept of most couplings, so `requested` has
// the names of those to keep whole, which are the ones that --show and --prefer ask for.
type Intake { survey: read Survey, requested: [Text] }

// A route in pieces fails with this if the catalog may have a mistake, or if a piece can't be read
// apart from the others.
type GaveUp {}

// Only the ladder's height depends on this guess.
const usual_row_size = 40

// Small pieces keep all the cores busy, and large ones fill more of the solver's lanes.
fn piece_size(catalog_size: Size) -> Size { (catalog_size / 16).clamp(8 * 1024, 96 * 1024) }

const couplings_per_page = 2048

// Below this size, starting the cores that can read costs more than it saves.
const smallest_to_stream = 512 * 1024

// A page keeps its own groups until it's added to the results, so only this many are made at once.
const pieces_at_once = 64

// A pipe is never streamed, since it couldn't be read again to find a mistake.
pub fn scan_file(driveline: Driveline, path: Path, requested: [Text]) -> Scanned {
  claim if succeeds { result.is_for(driveline) }

  size = size_on_disk(path)
  if size < smallest_to_stream { return scan_text(driveline, io.read_text(path), requested) }

  survey = Survey.new(driveline, size / usual_row_size)
  intake = Intake { survey, requested }
  results = intake.file_in_pieces(path, piece_size(size)) catch _ {
    intake.text_row_by_row(io.read_text(path))
  }

  Scanned { survey, results }
}

fn scan_text(driveline: Driveline, whole: Str, requested: [Text]) -> Scanned {
  claim if succeeds { result.is_for(driveline) }

  survey = Survey.new(driveline, whole.size / usual_row_size)
  intake = Intake { survey, requested }
  results = intake.text_in_pieces(whole.bytes, piece_size(whole.size)) catch _ {
    intake.text_row_by_row(whole)
  }

  Scanned { survey, results }
}

// It's 0 for anything but a plain file. If there's a fault, reading the file will report it.
fn size_on_disk(path: Path) -> Size {
  found = io.stat(path) catch _ { return 0 }
  if found is some(stat) and stat.kind is :file { stat.size } else { 0 }
}

fn Intake.file_in_pieces(self, path: Path, size: Size) -> Results {
  claim if succeeds { result.are_from(@survey) }

  opened = io.open(path)
  opened.fail_if_changed(() => @open_file_in_pieces(opened, size))
}

fn Intake.open_file_in_pieces(self, opened: io.File, size: Size) -> Results {
  claim if succeeds { result.are_from(@survey) }

  end = opened.size()
  header = @header_of(bytes_between(opened, 0, line_start(opened, 1, end)))
  starts = List.filled_by((end - header.line.size).ceil_div(size), i => header.line.size + i * size)
  var results = Results.new(@survey)
  for batch in starts.chunks(pieces_at_once) {
    results.add_pages(@pages_of_file(header, opened, batch, size, end))
  }

  check_across_pieces(results)
  results
}

// Each page has the lines that begin within `size` bytes of its start.
fn Intake.pages_of_file(
  self,
  header: Header,
  opened: io.File,
  starts: [Int],
  size: Size,
  end: Size,
) -> List<Page> {
  claim if succeeds { are_pages_from(@survey, result) }

  cores.map(starts, start => {
    piece =
      bytes_between(opened, line_start(opened, start, end), line_start(opened, start + size, end))
    @page_of(header, piece)
  })
}

// Returns where the first line starts that isn't before `from`, or else the file's end.
fn line_start(opened: io.File, from: Size, end: Size) -> Size {
  for at in from - 1..end by 512 {
    if bytes_between(opened, at, min(at + 512, end)).find('\n') is some(i) { return at + i + 1 }
  }

  end
}

fn bytes_between(opened: io.File, start: Size, end: Size) -> List<u8> {
  opened.read_exact(start, end - start) else fail GaveUp {}
}

fn Intake.text_in_pieces(self, whole: [u8], size: Size) -> Results {
  claim if succeeds { result.are_from(@survey) }

  header = @header_of(whole)
  var results = Results.new(@survey)
  results.add_pages(@pages_of_text(header, whole[header.line.size..], size))
  check_across_pieces(results)
  results
}

fn Intake.pages_of_text(self, header: Header, rows: [u8], size: Size) -> List<Page> {
  claim if succeeds { are_pages_from(@survey, result) }

  bounds = [0] + split.split_offsets(rows, size) + [rows.size]
  parallel.filled_by(bounds.size - 1, i => @page_of(header, rows[bounds[i]..bounds[i + 1]]))
}

spec fn are_pages_from(survey: Survey, pages: [Page]) -> Bool {
  every page in pages { identical(page.contest.survey, survey) }
}

fn Intake.header_of(self, start: [u8]) -> Header {
  Header.read(start, @survey.has_pulses()) else fail GaveUp {}
}

fn Intake.page_of(self, header: Header, piece: [u8]) -> Page {
  claim if succeeds { identical(result.contest.survey, @survey) }
  claim if succeeds {
    header.couplings_in(piece) is some(all) and identical(result.contest.couplings(), all)
  }

  couplings = header.couplings_in(piece) else fail GaveUp {}
  Page.new(@survey, couplings, @requested)
}

// Checks the rules that no piece can check by itself.
fn check_across_pieces(results: Results) {
  if results.contest.is_empty() or not names.are_surely_distinct(results.names) { fail GaveUp {} }
}

fn Intake.text_row_by_row(self, whole: Str) -> Results {
  claim if succeeds { result.are_from(@survey) }
  claim if succeeds {
    identical(result.contest.couplings(), catalog.parse_whole(whole, @survey.has_pulses()))
  }

  couplings = catalog.parse_whole(whole, @survey.has_pulses())
  chunks = couplings.chunks(couplings_per_page).list()
  pages = parallel.map(chunks, chunk => Page.new(@survey, chunk, @requested))
  prove identical(
    pages.flat_map(page => page.contest.couplings()),
    chunks.flat_map(chunk => chunk),
  ) by {
    flat_map_same(pages, page => page.contest.couplings(), chunks, chunk => chunk)
  }

  var results = Results.new(@survey)
  results.add_pages(pages)
  results
}
