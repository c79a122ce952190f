// The table of loads, which has a row for every coupling if the engine has pulses.
import ./coupling_table { Widths, rating_text }
import ./digits { percent }
import ./driveline { Driveline }
import ./loads { Load }
import ./ranking { Place }
import ./results { Results }

// The columns are two spaces apart, and the first two are as wide as in the table of couplings.
pub type LoadTable {
  driveline: Driveline,
  // The lightest load comes first, and ties are in the catalog's order.
  places: List<Place>,
  name_width: Size,
  rating_width: Size,
  load_width: Size,
}

// `above` has the widths in the table of couplings.
pub fn LoadTable.new(driveline: Driveline, results: Results, above: Widths) -> LoadTable {
  var places = List<Place>(), heaviest = 0.0
  for page, on_page in results.loads {
    for row, load in on_page {
      places.push(Place { page, row })
      heaviest = max(heaviest, load.share)
    }
  }

  places.sort_by(place => results.loads[place.page][place.row].share)
  load_width = max(percent(heaviest).size, "load".size)
  LoadTable { driveline, places, name_width: above.name, rating_width: above.rating, load_width }
}

pub fn LoadTable.count(self) -> Size { @places.size }

// Adds rows to `out`, stopping near `size` bytes, and returns the rank to go on from.
pub fn LoadTable.add_rows(
  self,
  results: Results,
  first: Size,
  size: Size,
  edit out: List<u8>,
) -> Size {
  if first == 0 { out.extend(@heading()) }
  for rank in first..@count() {
    out.extend(@row(results, rank))
    if out.size >= size { return rank + 1 }
  }

  @count()
}

fn LoadTable.row(self, results: Results, rank: Size) -> List<u8> {
  place = @places[rank]
  (names, entry) = (results.names[place.page], results.entry(place))
  Load { peak, share } = results.loads[place.page][place.row]
  gear = @driveline.gears[peak.gear]
  cause = "{gear.chain.shaft_name(peak.part)} in {gear.name}, "
    + "{peak.torque.to_fixed(0)} N m at {peak.rpm.to_fixed(0)} rpm"
  rating = rating_text(entry.rated_torque, @driveline.engine.torque)
  concat([
    names.at(place.row),
    " ".repeat(@name_width - names.width(place.row)),
    @after_name(rating, percent(share), cause),
  ])
}

fn LoadTable.heading(self) -> Text {
  "\nLoads, lightest first:\n{"coupling".pad_end(@name_width)}"
    + @after_name("rating", "load", "set by")
}

fn LoadTable.after_name(self, rating: Str, load: Str, cause: Str) -> Text {
  "  {rating.pad_end(@rating_width)}  {load.pad_start(@load_width)}  {cause}\n"
}
