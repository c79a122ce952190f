// The couplings to choose from.
import csv
import ./ditto
import ./input { Field, Mistake }
import ./quantity { LossFactor, Quantity, QuantityOrZero, usual_loss_factor }

// A spring between two hubs, each of which is bolted to the mass beside it.
pub data Coupling {
  name: Text,
  stiffness: Quantity,                  // N m/rad
  rated_torque: Quantity,               // N m
  input_inertia: QuantityOrZero = 0.0,  // kg m^2, of the hub on the engine's side
  output_inertia: QuantityOrZero = 0.0,
  // These two are only read if the engine has pulses, and then every coupling has a limit.
  loss_factor: LossFactor = usual_loss_factor,
  vibratory_limit: Quantity? = none,  // N m
}

pub type Catalog = List<Coupling> where it.size > 0

// Reads a whole catalog, which has to have a coupling, and fails with its first mistake. It's CSV
// with a column for each of Coupling's fields. Other columns are ignored.
pub fn parse_whole(text: Str, with_pulses: Bool) -> Catalog {
  couplings = read_refusing_dittos(text, with_pulses) catch csv.ParseError(e) {
    fail Mistake { line: e.line, message: "{e.kind.message()}" }
  }

  Catalog.of(couplings) else fail Mistake { line: none, message: "there are no couplings" }
}

// How many cells a row has, and which of them holds each of a coupling's fields.
pub data Columns {
  count: Size,
  name: Size,
  stiffness: Size,
  rated_torque: Size,
  input_inertia: Size,
  output_inertia: Size,
  vibration: VibrationColumns?,
}

pub data VibrationColumns { loss_factor: Size, vibratory_limit: Size }

// Reads the row of headings, or returns none if there are no rows.
pub fn Columns.read(edit rows: csv.Reader, with_pulses: Bool) -> Columns? {
  if not rows.next() { return none }

  Columns {
    count: rows.row.size,
    name: column_headed(rows, "name"),
    stiffness: column_headed(rows, "stiffness"),
    rated_torque: column_headed(rows, "rated_torque"),
    input_inertia: column_headed(rows, "input_inertia"),
    output_inertia: column_headed(rows, "output_inertia"),
    vibration: if with_pulses {
      VibrationColumns {
        loss_factor: column_headed(rows, "loss_factor"),
        vibratory_limit: column_headed(rows, "vibratory_limit"),
      }
    } else {
      none
    },
  }
}

// Only a column that's read needs a heading of its own, which is why this isn't `csv.named_reader`.
fn column_headed(rows: csv.Reader, wanted: Str) -> Size {
  headings = rows.row.map(heading => heading.trim().lower_ascii())
  if headings.count(heading => heading == wanted) > 1 {
    fail Mistake { line: rows.line, message: "there's more than one {wanted} column" }
  }

  headings.find(wanted) else fail Mistake { line: none, message: "there's no {wanted} column" }
}

// Reads a row of headings and any number of couplings, so it also suits a piece of a catalog.
pub fn read_refusing_dittos(text: Str, with_pulses: Bool) -> List<Coupling> {
  mark = ditto.first_in(text) else return read_unchecked_for_dittos(text, with_pulses)

  // A mistake in an earlier row comes first.
  _ = read_unchecked_for_dittos(text[..mark.row_start], with_pulses)
  message = `a quoted cell runs on past this line, so its " may be a ditto mark`
  fail Mistake { line: mark.line, message }
}

// Takes the text as CSV does, so a ditto mark would join two rows. It's only for text that's known
// to have none.
fn read_unchecked_for_dittos(text: Str, with_pulses: Bool) -> List<Coupling> {
  var rows = csv.reader(text, ','), names = Set<Text>(), couplings = List<Coupling>()
  columns = Columns.read(edit rows, with_pulses) else return []
  while rows.next() {
    if rows.row.size != columns.count {
      fail csv.ParseError { line: rows.line, kind: :wrong_cell_count }
    }

    var coupling = Coupling {
      name: cell(rows, columns.name, "name").new_name(edit names),
      stiffness: cell(rows, columns.stiffness, "stiffness").quantity(),
      rated_torque: cell(rows, columns.rated_torque, "rated_torque").quantity(),
      input_inertia: cell(rows, columns.input_inertia, "input_inertia").quantity_or_zero(),
      output_inertia: cell(rows, columns.output_inertia, "output_inertia").quantity_or_zero(),
    }

    if columns.vibration is some(at) {
      coupling.loss_factor = cell(rows, at.loss_factor, "loss_factor").loss_factor()
      coupling.vibratory_limit = cell(rows, at.vibratory_limit, "vibratory_limit").quantity()
    }

    couplings.push(coupling)
  }

  couplings
}

fn cell(rows: csv.Reader, column: Size, key: Str) -> Field {
  Field { line: rows.line, key, text: rows.row[column].trim() }
}
