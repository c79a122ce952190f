// The couplings to choose from.
import csv
import ./input { Field, Mistake }
import ./quantity { Quantity, QuantityOrZero }

// A spring between two hubs, each of which is bolted to the mass beside it.
pub data Coupling {
  name: Text,
  stiffness: Quantity,                  // N m/rad
  rated_torque: Quantity,               // N m
  input_inertia: QuantityOrZero = 0.0,  // kg m^2, of the hub on the engine's side
  output_inertia: QuantityOrZero = 0.0,
}

pub type Catalog = List<Coupling> where it.size > 0

// Reads CSV that has a column for each of Coupling's fields. Other columns are ignored.
pub fn parse(text: Str) -> Catalog {
  couplings = read_rows(text) catch csv.ParseError(e) {
    fail Mistake { line: e.line, message: "{e.kind.message()}" }
  }

  Catalog.of(couplings) else fail Mistake { line: none, message: "there are no couplings" }
}

pub fn reader(text: Str) -> csv.Reader {
  var rows = csv.named_reader(text, ',')
  rows.rename_columns(name => name.trim().lower_ascii())
  rows
}

pub fn read_rows(text: Str) -> List<Coupling> {
  var rows = reader(text), names = Set<Text>(), couplings = List<Coupling>()
  while rows.next() {
    couplings.push(Coupling {
      name: cell(rows, "name").new_name(edit names),
      stiffness: cell(rows, "stiffness").quantity(),
      rated_torque: cell(rows, "rated_torque").quantity(),
      input_inertia: cell(rows, "input_inertia").quantity_or_zero(),
      output_inertia: cell(rows, "output_inertia").quantity_or_zero(),
    })
  }

  couplings
}

fn cell(rows: csv.Reader, column: Str) -> Field {
  text = rows.get(column) else fail Mistake { line: none, message: "there's no {column} column" }
  Field { line: rows.line, key: column, text: text.trim() }
}
