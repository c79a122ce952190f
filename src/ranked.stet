// A catalog's results, and the order of their margins, in which the report goes through them.
import ./engine { Engine }
import ./ranking { Ranking }
import ./results { Results }

pub type Ranked { pub readonly results: Results, pub readonly ranking: Ranking }
  claim @ranking.has_each_once(@results.entries)

pub fn Ranked.new(take results: Results, engine: Engine) -> Ranked {
  claim identical(result.results, old results)

  Ranked { ranking: Ranking.of(results.entries, engine), results }
}

pub fn Ranked.count(self) -> Size { @ranking.count() }

// The ranking visits the pages at random, so this fetches what later rows will need.
pub inline fn Ranked.look_ahead(self, rank: Size) {
  if rank + 16 >= @count() { return }

  (near, far) = (@ranking.place(rank + 8), @ranking.place(rank + 16))
  @results.entries[far.page].prefetch(far.row)
  @results.names[far.page].prefetch_bounds(far.row)
  @results.names[near.page].prefetch(near.row)
}
