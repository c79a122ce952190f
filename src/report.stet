// The report's text. Its summary can be far larger than the catalog, so that's made a block at a
// time.
part proofs/report

import ./adviser
import ./catalog { Coupling }
import ./coupling_table { CouplingTable }
import ./driveline { Driveline }
import ./excited_lines { must_be_named, name_all }
import ./load_table { LoadTable }
import ./mode_table
import ./opening
import ./preference { Advice }
import ./ranked { Ranked }
import ./ranking { Place }
import ./resonance { Resonance }
import ./results { Results }
import ./survey { Survey }
import ./torque_table

// Gives the verdict, compares the couplings, and names each resonance in the working range.
pub type Summary {
  pub readonly ranked: Ranked,
  opening: Text,
  couplings: CouplingTable,
  loads: LoadTable,
  // By a group's number, what follows a coupling's name on each of its lines.
  excited: List<List<Text>>,
}
  claim @excited.size == @ranked.results.groups.examples.size and every group, lines in @excited {
    name_all(
      lines,
      @ranked.results.contest.survey.driveline,
      @ranked.results.groups.examples[group],
    )
  }

pub fn Summary.new(survey: Survey, take results: Results, advice: Advice) -> Summary {
  proved require results.are_from(survey) and adviser.supports(results.contest, advice)
  claim identical(result.ranked.results, old results)

  driveline = survey.driveline
  ranked = Ranked.new(results, driveline.engine)
  couplings = CouplingTable.new(driveline, ranked)
  Summary {
    opening: opening.text(driveline, advice),
    loads: LoadTable.new(driveline, ranked.results, couplings.widths),
    excited: excited_lines.for_each(survey, ranked.results.groups.examples),
    couplings,
    ranked,
  }
}

// The lines that name one coupling's resonances.
spec fn Summary.lines_of(self, place: Place) -> [u8] {
  names = @ranked.results.names.get(place.page) else return []
  entry = @ranked.results.entries.get(place.page)?.get(place.row) else return []
  lines = @excited.get(entry.group) else return []
  lines.flat_map(line => names.name(place.row) + line.bytes)
}

// The same for all the couplings that rank above this.
spec fn Summary.lines_above(self, rank: Int) -> [u8] {
  opaque

  decreases rank

  if rank <= 0 or rank > @ranked.count() { return [] }
  @lines_above(rank - 1) + @lines_of(@ranked.ranking.place(rank - 1))
}

type Part = opening | couplings(rank: Size) | loads(rank: Size) | excited(rank: Size) | finished

// The text has all the resonances that come before this part, at its end.
spec fn Summary.has_reached(self, part: Part, text: [u8]) -> Bool {
  match part {
    :opening | :couplings(_) | :loads(_) => true
    :excited(rank) => rank <= @ranked.count() and is_suffix(@lines_above(rank), text)
    :finished => is_suffix(@lines_above(@ranked.count()) + "\n", text)
  }
}

spec fn is_suffix(end: [u8], text: [u8]) -> Bool {
  end.size <= text.size and text[text.size - end.size..] == end
}

// How much of a summary has been handed out. `spill` is text that didn't fit in the last block.
pub type Progress {
  pub readonly summary: read Summary,
  pub readonly handed_out: ProofOnly<List<u8>> = proof_only([]),
  next: Part = :opening,
  spill: List<u8> = [],
}
  claim @summary.has_reached(@next, @handed_out + @spill)

pub fn Progress.new(summary: Summary) -> Progress { Progress { summary } }

// Puts the next `size` bytes in `block`, or all that are left. Returns false if there were none.
pub fn Progress.next_block(edit self, size: Size, edit block: List<u8>) -> Bool {
  require size > 0
  claim @handed_out == old @handed_out + block and result == (block.size > 0)
  claim if not result { @summary.has_reached(:finished, @handed_out) }

  block.clear()
  block.extend(@spill)
  @spill.clear()
  while block.size < size and @next is not :finished {
    @next = @summary.add_part(@next, size, edit block, @handed_out)
  }

  if block.size > size {
    @spill.extend(block[size..])
    block.truncate(size)
  }

  @handed_out = proof_only(@handed_out + block)
  not block.is_empty()
}

// Once the last block is out, the text names every resonance of every coupling's group, after that
// coupling's own name. That the group's example resonates as the coupling does is only tested.
pub proof fn every_resonance_is_named(
  summary: Summary,
  text: [u8],
  place: Place,
  found: Resonance,
) {
  spec results = summary.ranked.results
  spec driveline = results.contest.survey.driveline

  require summary.has_reached(:finished, text)
  require place.page < results.pages.size, place.row < results.pages[place.page].size

  spec coupling = results.pages[place.page][place.row].coupling
  spec group = results.entries[place.page][place.row].group
  claim results.groups.has(group, coupling)
  claim if must_be_named(driveline, results.groups.examples[group], found) {
    any line in summary.excited[group] {
      excited_lines.names(line, driveline.gears, found)
        and has_part(text, coupling.name.bytes + line.bytes)
    }
  }

  has_each_coupling(summary, text, place)
  prove every i, line in summary.excited[group] {
    has_part(text, coupling.name.bytes + line.bytes)
  } by {
    has_each_line(summary.excited[group], coupling.name.bytes, i)
    part_of_part(
      text,
      summary.lines_of(place),
      coupling.name.bytes + summary.excited[group][i].bytes,
    )
  }
}

// Adds to `out`, stopping near `size` bytes or at the end of the part, and returns where to go on
// from.
fn Summary.add_part(
  self,
  part: Part,
  size: Size,
  edit out: List<u8>,
  _before: ProofOnly<List<u8>>,
) -> Part {
  proved require @has_reached(part, _before + out)
  claim @has_reached(result, _before + out)

  match part {
    :opening => {
      out.extend(@opening)
      :couplings(0)
    }
    :couplings(first) if first < @ranked.count() =>
      :couplings(@couplings.add_rows(@ranked, first, size, edit out))
    :couplings(_) => :loads(0)
    :loads(first) if first < @loads.count() =>
      :loads(@loads.add_rows(@ranked.results, first, size, edit out))
    :loads(_) => {
      out.extend("\nResonances inside the working range:\n")
      if @excited.all(lines => lines.is_empty()) { out.extend("none\n") }
      :excited(0)
    }
    :excited(first) => {
      for rank in first..@ranked.count() {
        invariant is_suffix(@lines_above(rank), _before + out)

        if out.size >= size { return :excited(rank) }
        @add_excited_lines(rank, edit out)
      }

      out.push('\n')
      :finished
    }
    :finished => :finished
  }
}

inline fn Summary.add_excited_lines(self, rank: Size, edit out: List<u8>) {
  claim out == old out + @lines_of(@ranked.ranking.place(rank))

  @ranked.look_ahead(rank)
  place = @ranked.ranking.place(rank)
  name = @ranked.results.names[place.page].at(place.row)
  for line in @excited[@ranked.results.entry(place).group] {
    out.extend(name)
    out.extend(line)
  }
}

// The tables that follow the summary, which are for one coupling.
pub fn last_tables(driveline: Driveline, shown: Coupling) -> List<u8> {
  var tables = mode_table.text(driveline, shown)
  if driveline.engine.has_pulses() { tables.extend("\n" + torque_table.text(driveline, shown)) }
  tables
}
