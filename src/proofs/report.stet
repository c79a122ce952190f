// Why the blocks pass on every line that names a resonance.
part of report

spec fn has_part(text: [u8], part: [u8]) -> Bool {
  any at in 0..text.size + 1 { appears_at(text, part, at) }
}

proof fn part_of_part(text: [u8], middle: [u8], part: [u8]) {
  require has_part(text, middle), has_part(middle, part)
  claim has_part(text, part)

  outer = range_list(0, text.size + 1).first_where(at => appears_at(text, middle, at)) else 0
  inner = range_list(0, middle.size + 1).first_where(at => appears_at(middle, part, at)) else 0
  prove appears_at(text, part, outer + inner)
}

proof fn has_both_halves(a: [u8], b: [u8]) {
  claim has_part(a + b, a) and has_part(a + b, b)

  prove appears_at(a + b, a, 0) and appears_at(a + b, b, a.size)
}

proof fn has_each_line(lines: [Text], name: [u8], i: Int) {
  require 0 <= i < lines.size
  claim has_part(lines.flat_map(line => name + line.bytes), name + lines[i].bytes)

  before = lines[..i].flat_map(line => name + line.bytes)
  prove appears_at(lines.flat_map(line => name + line.bytes), name + lines[i].bytes, before.size)
}

proof fn has_each_rank(summary: Summary, end: Int, rank: Int) {
  require 0 <= rank < end <= summary.ranked.ranking.count()
  decreases end

  spec own = summary.lines_of(summary.ranked.ranking.place(rank))
  claim has_part(summary.lines_above(end), own)

  has_both_halves(
    summary.lines_above(end - 1),
    summary.lines_of(summary.ranked.ranking.place(end - 1)),
  )
  if rank < end - 1 { has_each_rank(summary, end - 1, rank) }
}

proof fn has_each_coupling(summary: Summary, text: [u8], place: Place) {
  require summary.has_reached(:finished, text),
    ranking.is_place_in(summary.ranked.results.entries, place)
  claim has_part(text, summary.lines_of(place))

  count = summary.ranked.ranking.count()
  prove any rank in 0..count { summary.ranked.ranking.place(rank) == place }
  rank =
    range_list(0, count).first_where(each => summary.ranked.ranking.place(each) == place) else 0
  has_each_rank(summary, count, rank)
  prove appears_at(
    text,
    summary.lines_above(count),
    text.size - 1 - summary.lines_above(count).size,
  )
  part_of_part(text, summary.lines_above(count), summary.lines_of(place))
}
