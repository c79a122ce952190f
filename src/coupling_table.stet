// The table of couplings, which has a row for each, with the widest margin first.
import parallel
import ./choice
import ./digits { percent }
import ./driveline { Driveline }
import ./engine { Engine }
import ./ranked { Ranked }
import ./results { Results, cause_numbered }

pub type CouplingTable {
  engine: Engine,
  pub readonly widths: Widths,
  // By a cause's number, its text up to the speed.
  causes: List<Text>,
}

// The columns, which are two spaces apart.
pub data Widths { name: Size, torque: Size, rating: Size, margin: Size }

const too_weak = "too weak"

// What this table and the table of loads say of a coupling's strength.
pub inline fn rating_text(rated_torque: F64, engine_torque: F64) -> Str {
  if choice.is_strong_enough(rated_torque, engine_torque) { "ok" } else { too_weak }
}

pub fn CouplingTable.new(driveline: Driveline, ranked: Ranked) -> CouplingTable {
  (engine, results) = (driveline.engine, ranked.results)
  extents = parallel.filled_by(results.entries.size, page => extent_of(results, page))
  margins = [0, ranked.count() - 1].map(
    rank => engine.margin_at(results.entry(ranked.ranking.place(rank)).rpm)
  )
  widths = Widths {
    name: max(extents.map(extent => extent.name).max() else 0, "coupling".size),
    torque: max(extents.map(extent => extent.torque).max() else 0, "N m".size),
    rating: if extents.any(extent => extent.weakest < engine.torque) {
      too_weak.size
    } else {
      "rating".size
    },
    margin: max(margins.map(margin => percent(margin).size).max() else 0, "margin".size),
  }

  last_cause = extents.map(extent => extent.last_cause).max() else 0
  causes = List.filled_by(Int(last_cause) + 1, number => cause_text(driveline, number))
  CouplingTable { engine, widths, causes }
}

// What one page needs of the table.
type Extent { name: Size = 0, torque: Size = 0, weakest: F64 = F64.infinity(), last_cause: u32 = 0 }

fn extent_of(results: Results, page: Size) -> Extent {
  var extent = Extent {}
  for row, entry in results.entries[page] {
    extent.name = max(extent.name, results.names[page].width(row))
    extent.torque = max(extent.torque, digits.shortest_size(entry.rated_torque))
    if entry.rated_torque < extent.weakest { extent.weakest = entry.rated_torque }
    extent.last_cause = max(extent.last_cause, entry.cause)
  }

  extent
}

fn cause_text(driveline: Driveline, number: Size) -> Text {
  cause = cause_numbered(driveline, number)
  gear = driveline.gears[cause.resonance.gear].name
  "mode {cause.resonance.mode} in {gear}, order {cause.order} at "
}

// A row takes longer to make than to write, so several cores make them.
const rows_per_task = 256

// Adds rows to `out`, stopping near `size` bytes, and returns the rank to go on from.
pub fn CouplingTable.add_rows(
  self,
  ranked: Ranked,
  first: Size,
  size: Size,
  edit out: List<u8>,
) -> Size {
  end = min(first + (size - out.size).ceil_div(@usual_row_size()), ranked.count())
  parts = parallel.filled_by((end - first).ceil_div(rows_per_task), i => {
    start = first + i * rows_per_task
    @rows(ranked, start, min(start + rows_per_task, end))
  })

  if first == 0 { out.extend(@heading()) }
  for rows in parts { out.extend(rows) }
  end
}

fn CouplingTable.heading(self) -> Text {
  headings = [
    "coupling".pad_end(@widths.name),
    "N m".pad_start(@widths.torque),
    "rating".pad_end(@widths.rating),
    "margin".pad_start(@widths.margin),
    "set by",
  ]

  "\nCouplings, widest margin first:\n{headings.join("  ")}\n"
}

fn CouplingTable.usual_row_size(self) -> Size {
  Widths { name, torque, rating, margin } = @widths
  name + torque + rating + margin + 8 + @causes[@causes.size - 1].size + "1000 rpm\n".size
}

fn CouplingTable.rows(self, ranked: Ranked, start: Size, end: Size) -> List<u8> {
  var out = List<u8>()
  out.reserve((end - start) * (@usual_row_size() + 8))
  for rank in start..end { @add_row(ranked, rank, edit out) }
  out
}

inline fn CouplingTable.add_row(self, ranked: Ranked, rank: Size, edit out: List<u8>) {
  ranked.look_ahead(rank)
  place = ranked.ranking.place(rank)
  (names, entry) = (ranked.results.names[place.page], ranked.results.entry(place))
  out.extend(names.at(place.row))

  // The columns of fixed width are written over spaces.
  torque_end = out.size + @widths.name - names.width(place.row) + 2 + @widths.torque
  margin_end = torque_end + 2 + @widths.rating + 2 + @widths.margin
  out.grow_to(margin_end + 2, ' ')
  digits.put_shortest(edit out[..torque_end], entry.rated_torque)
  rating = rating_text(entry.rated_torque, @engine.torque)
  out[torque_end + 2..torque_end + 2 + rating.size].copy_from(rating)
  digits.put_fixed(edit out[..margin_end - 1], 100.0 * @engine.margin_at(entry.rpm), 1)
  out[margin_end - 1] = '%'

  out.extend(@causes[entry.cause])
  digits.add_fixed(edit out, entry.rpm, 0)
  out.extend(" rpm\n")
}
