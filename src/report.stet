// The report's text. Its summary can be far larger than the catalog, so that's made a block at a
// time.
part proofs/report

import parallel
import ./adviser
import ./catalog { Coupling }
import ./choice { Verdict, too_weak }
import ./digits { percent }
import ./driveline { Driveline }
import ./engine { Engine }
import ./excited_lines { must_be_named, name_all }
import ./in_full { Outcome }
import ./load_table { LoadTable }
import ./mode_table
import ./preference { Advice, Remark }
import ./ranking { Place, Ranking }
import ./resonance { Resonance }
import ./results { Results, cause_numbered }
import ./survey { Survey }
import ./torque_table

// Gives the verdict, compares the couplings, and names each resonance in the working range.
pub type Summary {
  engine: Engine,
  pub readonly results: Results,
  ranking: Ranking,
  opening: Text,
  widths: Widths,
  // By a cause's number, its text up to the speed.
  causes: List<Text>,
  loads: LoadTable,
  // By a group's number, what follows a coupling's name on each of its lines.
  excited: List<List<Text>>,
}
  claim @ranking.has_each_once(@results.entries)
  claim @excited.size == @results.groups.examples.size and every group, lines in @excited {
    name_all(lines, @results.contest.survey.driveline, @results.groups.examples[group])
  }

pub fn Summary.new(survey: Survey, take results: Results, advice: Advice) -> Summary {
  proved require results.are_from(survey) and adviser.supports(results.contest, advice)
  claim identical(result.results, old results)

  driveline = survey.driveline
  engine = driveline.engine
  ranking = Ranking.of(results.entries, engine)
  extents = parallel.filled_by(results.entries.size, page => extent_of(results, page))
  margins =
    [0, ranking.count() - 1].map(rank => engine.margin_at(results.entry(ranking.place(rank)).rpm))
  widths = Widths {
    name: max(extents.map(extent => extent.name).max() else 0, "coupling".size),
    torque: max(extents.map(extent => extent.torque).max() else 0, "N m".size),
    rating: if extents.any(extent => extent.weakest < engine.torque) {
      too_weak.size
    } else {
      "rating".size
    },
    margin: max(margins.map(margin => percent(margin).size).max() else 0, "margin".size),
  }

  last_cause = extents.map(extent => extent.last_cause).max() else 0
  Summary {
    engine,
    opening: opening_text(driveline, advice, widths),
    widths,
    causes: List.filled_by(Int(last_cause) + 1, number => cause_text(driveline, number)),
    loads: LoadTable.new(driveline, results, widths.name, widths.rating),
    excited: excited_lines.for_each(survey, results.groups.examples),
    ranking,
    results,
  }
}

// The columns of the table of couplings, which are two spaces apart.
type Widths { name: Size, torque: Size, rating: Size, margin: Size }

// What one page needs of that table.
type Extent { name: Size = 0, torque: Size = 0, weakest: F64 = F64.infinity(), last_cause: u32 = 0 }

fn extent_of(results: Results, page: Size) -> Extent {
  var extent = Extent {}
  for row, entry in results.entries[page] {
    extent.name = max(extent.name, results.names[page].width(row))
    extent.torque = max(extent.torque, digits.shortest_size(entry.rated_torque))
    if entry.rated_torque < extent.weakest { extent.weakest = entry.rated_torque }
    extent.last_cause = max(extent.last_cause, entry.cause)
  }

  extent
}

fn opening_text(driveline: Driveline, advice: Advice, widths: Widths) -> Text {
  engine = driveline.engine
  headings = [
    "coupling".pad_end(widths.name),
    "N m".pad_start(widths.torque),
    "rating".pad_end(widths.rating),
    "margin".pad_start(widths.margin),
    "set by",
  ]

  "The engine works from {engine.min_rpm} to {engine.max_rpm} rpm, with {engine.torque} N m.\n"
    + verdict_text(advice.verdict)
    + remark_text(advice.remark)
    + unchecked_text(driveline)
    + "\nCouplings, widest margin first:\n{headings.join("  ")}\n"
}

fn verdict_text(verdict: Verdict) -> Text {
  match verdict {
    :recommended(outcome) => "Recommended: {outcome_text(outcome)}.\n"
    :least_bad(outcome) => {
      aim = if outcome.load is none {
        "keeps every resonance out of that range"
      } else {
        "stays within the vibratory limits"
      }

      "No coupling that's strong enough {aim}.\nLeast bad: {outcome_text(outcome)}.\n"
    }
    :all_too_weak => "No coupling in the catalog is rated for that torque.\n"
  }
}

fn remark_text(remark: Remark?) -> Text {
  match remark {
    some(:displaced(usual)) => "Without --prefer: {outcome_text(usual)}.\n"
    some(:declined(name)) => "{name} was preferred, but isn't recommended.\n"
    none => ""
  }
}

fn unchecked_text(driveline: Driveline) -> Str {
  if driveline.engine.has_pulses() or not driveline.has_shaft_limits() { return "" }
  "The shafts' vibratory limits weren't checked, because the engine has no pulses.\n"
}

fn outcome_text(outcome: Outcome) -> Text {
  load = outcome.load.map(share => "a load of {percent(share)} and ") else ""
  "{outcome.coupling.name}, with {load}a margin of {percent(outcome.closest.margin)}"
}

fn cause_text(driveline: Driveline, number: Size) -> Text {
  cause = cause_numbered(driveline, number)
  gear = driveline.gears[cause.resonance.gear].name
  "mode {cause.resonance.mode} in {gear}, order {cause.order} at "
}

// The lines that name one coupling's resonances.
spec fn Summary.lines_of(self, place: Place) -> [u8] {
  names = @results.names.get(place.page) else return []
  entry = @results.entries.get(place.page)?.get(place.row) else return []
  lines = @excited.get(entry.group) else return []
  lines.flat_map(line => names.name(place.row) + line.bytes)
}

// The same for all the couplings that rank above this.
spec fn Summary.lines_above(self, rank: Int) -> [u8] {
  opaque

  decreases rank

  if rank <= 0 or rank > @ranking.count() { return [] }
  @lines_above(rank - 1) + @lines_of(@ranking.place(rank - 1))
}

type Part = opening | couplings(rank: Size) | loads(rank: Size) | excited(rank: Size) | finished

// The text has all the resonances that come before this part, at its end.
spec fn Summary.has_reached(self, part: Part, text: [u8]) -> Bool {
  match part {
    :opening | :couplings(_) | :loads(_) => true
    :excited(rank) => rank <= @ranking.count() and is_suffix(@lines_above(rank), text)
    :finished => is_suffix(@lines_above(@ranking.count()) + "\n", text)
  }
}

spec fn is_suffix(end: [u8], text: [u8]) -> Bool {
  end.size <= text.size and text[text.size - end.size..] == end
}

// How much of a summary has been handed out. `spill` is text that didn't fit in the last block.
pub type Progress {
  pub readonly summary: read Summary,
  pub readonly handed_out: ProofOnly<List<u8>> = proof_only([]),
  next: Part = :opening,
  spill: List<u8> = [],
}
  claim @summary.has_reached(@next, @handed_out + @spill)

pub fn Progress.new(summary: Summary) -> Progress { Progress { summary } }

// Puts the next `size` bytes in `block`, or all that are left. Returns false if there were none.
pub fn Progress.next_block(edit self, size: Size, edit block: List<u8>) -> Bool {
  require size > 0
  claim @handed_out == old @handed_out + block and result == (block.size > 0)
  claim if not result { @summary.has_reached(:finished, @handed_out) }

  block.clear()
  block.extend(@spill)
  @spill.clear()
  while block.size < size and @next is not :finished {
    @next = @summary.add_part(@next, size, edit block, @handed_out)
  }

  if block.size > size {
    @spill.extend(block[size..])
    block.truncate(size)
  }

  @handed_out = proof_only(@handed_out + block)
  not block.is_empty()
}

// Once the last block is out, the text names every resonance of every coupling's group, after that
// coupling's own name. That the group's example resonates as the coupling does is only tested.
pub proof fn every_resonance_is_named(
  summary: Summary,
  text: [u8],
  place: Place,
  found: Resonance,
) {
  spec results = summary.results
  spec driveline = results.contest.survey.driveline

  require summary.has_reached(:finished, text)
  require place.page < results.pages.size, place.row < results.pages[place.page].size

  spec coupling = results.pages[place.page][place.row].coupling
  spec group = results.entries[place.page][place.row].group
  claim results.groups.has(group, coupling)
  claim if must_be_named(driveline, results.groups.examples[group], found) {
    any line in summary.excited[group] {
      excited_lines.names(line, driveline.gears, found)
        and has_part(text, coupling.name.bytes + line.bytes)
    }
  }

  has_each_coupling(summary, text, place)
  prove every i, line in summary.excited[group] {
    has_part(text, coupling.name.bytes + line.bytes)
  } by {
    has_each_line(summary.excited[group], coupling.name.bytes, i)
    part_of_part(
      text,
      summary.lines_of(place),
      coupling.name.bytes + summary.excited[group][i].bytes,
    )
  }
}

// Adds to `out`, stopping near `size` bytes or at the end of the part, and returns where to go on
// from.
fn Summary.add_part(
  self,
  part: Part,
  size: Size,
  edit out: List<u8>,
  _before: ProofOnly<List<u8>>,
) -> Part {
  proved require @has_reached(part, _before + out)
  claim @has_reached(result, _before + out)

  match part {
    :opening => {
      out.extend(@opening)
      :couplings(0)
    }
    :couplings(first) if first < @ranking.count() => {
      end = min(first + (size - out.size).ceil_div(@usual_row_size()), @ranking.count())
      parts = parallel.filled_by((end - first).ceil_div(rows_per_task), i => {
        start = first + i * rows_per_task
        @coupling_rows(start, min(start + rows_per_task, end))
      })

      for rows in parts { out.extend(rows) }
      :couplings(end)
    }
    :couplings(_) => :loads(0)
    :loads(first) if first < @loads.count() =>
      :loads(@loads.add_rows(@results, first, size, edit out))
    :loads(_) => {
      out.extend("\nResonances inside the working range:\n")
      if @excited.all(lines => lines.is_empty()) { out.extend("none\n") }
      :excited(0)
    }
    :excited(first) => {
      for rank in first..@ranking.count() {
        invariant is_suffix(@lines_above(rank), _before + out)

        if out.size >= size { return :excited(rank) }
        @add_excited_lines(rank, edit out)
      }

      out.push('\n')
      :finished
    }
    :finished => :finished
  }
}

// A row of the table of couplings takes longer to make than to write, so several cores make them.
const rows_per_task = 256

fn Summary.usual_row_size(self) -> Size {
  Widths { name, torque, rating, margin } = @widths
  name + torque + rating + margin + 8 + @causes[@causes.size - 1].size + "1000 rpm\n".size
}

fn Summary.coupling_rows(self, start: Size, end: Size) -> List<u8> {
  var out = List<u8>()
  out.reserve((end - start) * (@usual_row_size() + 8))
  for rank in start..end { @add_coupling_row(rank, edit out) }
  out
}

// The ranking visits the pages at random, so this fetches what later rows will need.
inline fn Summary.look_ahead(self, rank: Size) {
  if rank + 16 >= @ranking.count() { return }

  (near, far) = (@ranking.place(rank + 8), @ranking.place(rank + 16))
  @results.entries[far.page].prefetch(far.row)
  @results.names[far.page].prefetch_bounds(far.row)
  @results.names[near.page].prefetch(near.row)
}

inline fn Summary.add_coupling_row(self, rank: Size, edit out: List<u8>) {
  @look_ahead(rank)
  place = @ranking.place(rank)
  (names, entry) = (@results.names[place.page], @results.entry(place))
  out.extend(names.at(place.row))

  // The columns of fixed width are written over spaces.
  torque_end = out.size + @widths.name - names.width(place.row) + 2 + @widths.torque
  margin_end = torque_end + 2 + @widths.rating + 2 + @widths.margin
  out.grow_to(margin_end + 2, ' ')
  digits.put_shortest(edit out[..torque_end], entry.rated_torque)
  rating = choice.rating(entry.rated_torque, @engine.torque)
  out[torque_end + 2..torque_end + 2 + rating.size].copy_from(rating)
  digits.put_fixed(edit out[..margin_end - 1], 100.0 * @engine.margin_at(entry.rpm), 1)
  out[margin_end - 1] = '%'

  out.extend(@causes[entry.cause])
  digits.add_fixed(edit out, entry.rpm, 0)
  out.extend(" rpm\n")
}

inline fn Summary.add_excited_lines(self, rank: Size, edit out: List<u8>) {
  claim out == old out + @lines_of(@ranking.place(rank))

  @look_ahead(rank)
  place = @ranking.place(rank)
  name = @results.names[place.page].at(place.row)
  for line in @excited[@results.entry(place).group] {
    out.extend(name)
    out.extend(line)
  }
}

// The tables that follow the summary, which are for one coupling.
pub fn last_tables(driveline: Driveline, shown: Coupling) -> List<u8> {
  var tables = mode_table.text(driveline, shown)
  if driveline.engine.has_pulses() { tables.extend("\n" + torque_table.text(driveline, shown)) }
  tables
}
