// Why a text that ends with the list has every line that names a resonance.
part of excited_list

proof fn part_of_part(text: [u8], middle: [u8], part: [u8]) {
  require has_part(text, middle), has_part(middle, part)
  claim has_part(text, part)

  outer = range_list(0, text.size + 1).first_where(at => appears_at(text, middle, at)) else 0
  inner = range_list(0, middle.size + 1).first_where(at => appears_at(middle, part, at)) else 0
  prove appears_at(text, part, outer + inner)
}

proof fn has_both_halves(a: [u8], b: [u8]) {
  claim has_part(a + b, a) and has_part(a + b, b)

  prove appears_at(a + b, a, 0) and appears_at(a + b, b, a.size)
}

proof fn has_each_line(lines: [Text], name: [u8], i: Int) {
  require 0 <= i < lines.size
  claim has_part(lines.flat_map(line => name + line.bytes), name + lines[i].bytes)

  before = lines[..i].flat_map(line => name + line.bytes)
  prove appears_at(lines.flat_map(line => name + line.bytes), name + lines[i].bytes, before.size)
}

proof fn has_each_rank(list: ExcitedList, ranked: Ranked, end: Int, rank: Int) {
  require 0 <= rank < end <= ranked.count()
  decreases end

  spec own = list.lines_of(ranked.results, ranked.ranking.place(rank))
  claim has_part(list.lines_above(ranked, end), own)

  has_both_halves(
    list.lines_above(ranked, end - 1),
    list.lines_of(ranked.results, ranked.ranking.place(end - 1)),
  )
  if rank < end - 1 { has_each_rank(list, ranked, end - 1, rank) }
}

proof fn has_each_coupling(list: ExcitedList, ranked: Ranked, text: [u8], place: Place) {
  require list.ends(ranked, text), ranking.is_place_in(ranked.results.entries, place)
  claim has_part(text, list.lines_of(ranked.results, place))

  count = ranked.count()
  prove any rank in 0..count { ranked.ranking.place(rank) == place }
  rank = range_list(0, count).first_where(each => ranked.ranking.place(each) == place) else 0
  has_each_rank(list, ranked, count, rank)
  prove appears_at(
    text,
    list.lines_above(ranked, count),
    text.size - 1 - list.lines_above(ranked, count).size,
  )
  part_of_part(text, list.lines_above(ranked, count), list.lines_of(ranked.results, place))
}

// The text has each of the lines of a coupling's group, after that coupling's name.
pub proof fn has_every_line(list: ExcitedList, ranked: Ranked, text: [u8], place: Place) {
  spec results = ranked.results

  require list.is_for(results), list.ends(ranked, text)
  require place.page < results.pages.size, place.row < results.pages[place.page].size

  spec name = results.pages[place.page][place.row].coupling.name.bytes
  spec lines = list.by_group[results.entries[place.page][place.row].group]
  claim every line in lines { has_part(text, name + line.bytes) }

  has_each_coupling(list, ranked, text, place)
  prove every i, line in lines { has_part(text, name + line.bytes) } by {
    has_each_line(lines, name, i)
    part_of_part(text, list.lines_of(results, place), name + lines[i].bytes)
  }
}
