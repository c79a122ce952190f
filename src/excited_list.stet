// The report's list of the resonances inside the working range, for each coupling in order of rank.
part proofs/excited_list

import ./excited_lines { name_all }
import ./ranked { Ranked }
import ./ranking { Place }
import ./results { Results }
import ./survey { Survey }

// `by_group` has, by a group's number, what follows a coupling's name on each of its lines.
pub type ExcitedList { pub readonly by_group: List<List<Text>> }

// Each group's lines name all the resonances of its example.
pub spec fn ExcitedList.is_for(self, results: Results) -> Bool {
  @by_group.size == results.groups.examples.size and every group, lines in @by_group {
    name_all(lines, results.contest.survey.driveline, results.groups.examples[group])
  }
}

pub fn ExcitedList.new(survey: Survey, results: Results) -> ExcitedList {
  proved require results.are_from(survey)
  claim result.is_for(results)

  ExcitedList { by_group: excited_lines.for_each(survey, results.groups.examples) }
}

pub fn ExcitedList.heading(self) -> Text {
  is_empty = @by_group.all(lines => lines.is_empty())
  "\nResonances inside the working range:\n" + if is_empty { "none\n" } else { "" }
}

// Adds lines to `out`, stopping near `size` bytes. Returns the rank to go on from, or none once the
// list is over. `_before` is all the text that came before `out`.
pub fn ExcitedList.add_lines(
  self,
  ranked: Ranked,
  first: Size,
  size: Size,
  edit out: List<u8>,
  _before: ProofOnly<List<u8>>,
) -> Size? {
  proved require @has_reached(ranked, first, _before + out)
  claim match result {
    some(rank) => @has_reached(ranked, rank, _before + out)
    none => @ends(ranked, _before + out)
  }

  for rank in first..ranked.count() {
    invariant is_suffix(@lines_above(ranked, rank), _before + out)

    if out.size >= size { return rank }
    @add_lines_of(ranked, rank, edit out)
  }

  out.push('\n')
  none
}

inline fn ExcitedList.add_lines_of(self, ranked: Ranked, rank: Size, edit out: List<u8>) {
  claim out == old out + @lines_of(ranked.results, ranked.ranking.place(rank))

  ranked.look_ahead(rank)
  place = ranked.ranking.place(rank)
  name = ranked.results.names[place.page].at(place.row)
  for line in @by_group[ranked.results.entry(place).group] {
    out.extend(name)
    out.extend(line)
  }
}

// The text ends with the lines of all the couplings that rank above this.
pub spec fn ExcitedList.has_reached(self, ranked: Ranked, rank: Size, text: [u8]) -> Bool {
  rank <= ranked.count() and is_suffix(@lines_above(ranked, rank), text)
}

// The whole list is at the text's end, and then a blank line.
pub spec fn ExcitedList.ends(self, ranked: Ranked, text: [u8]) -> Bool {
  is_suffix(@lines_above(ranked, ranked.count()) + "\n", text)
}

// The lines that name one coupling's resonances.
spec fn ExcitedList.lines_of(self, results: Results, place: Place) -> [u8] {
  names = results.names.get(place.page) else return []
  entry = results.entries.get(place.page)?.get(place.row) else return []
  lines = @by_group.get(entry.group) else return []
  lines.flat_map(line => names.name(place.row) + line.bytes)
}

// The same for all the couplings that rank above this.
spec fn ExcitedList.lines_above(self, ranked: Ranked, rank: Int) -> [u8] {
  opaque

  decreases rank

  if rank <= 0 or rank > ranked.count() { return [] }
  @lines_above(ranked, rank - 1) + @lines_of(ranked.results, ranked.ranking.place(rank - 1))
}

spec fn is_suffix(end: [u8], text: [u8]) -> Bool {
  end.size <= text.size and text[text.size - end.size..] == end
}

pub spec fn has_part(text: [u8], part: [u8]) -> Bool {
  any at in 0..text.size + 1 { appears_at(text, part, at) }
}
