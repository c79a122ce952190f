// What the readers of driveline files and catalogs share: values, and the mistakes in them.
import ./quantity { LossFactor, Quantity, QuantityOrZero }

// `line` is none if the mistake is something that the whole file lacks.
pub data Mistake { line: Int?, message: Text }

// One value, as it's written.
pub data Field { line: Int, key: Text, text: Text }

pub fn Field.quantity(self) -> Quantity {
  if @text.to_float() is some(number) and Quantity.of(number) is some(quantity) { return quantity }
  fail @must_be("a number from 1e-15 to 1e15")
}

pub fn Field.quantity_or_zero(self) -> QuantityOrZero {
  if @text.to_float() is some(number) and QuantityOrZero.of(number) is some(quantity) {
    return quantity
  }

  fail @must_be("a number from 0 to 1e15")
}

pub fn Field.loss_factor(self) -> LossFactor {
  if @text.to_float() is some(number) and LossFactor.of(number) is some(factor) { return factor }
  fail @must_be("a number from 0.001 to 1")
}

// Returns a name that's safe to print and isn't among those taken, and adds it to them.
pub fn Field.new_name(self, edit taken: Set<Text>) -> Text {
  if @text.is_empty() or not is_printable(@text) { fail @must_be("printable text") }

  if taken.has(@text) {
    fail Mistake { line: @line, message: "the name {@text} is used twice" }
  }

  taken.add(@text)
  @text
}

pub fn is_printable(text: Str) -> Bool { not text.chars.any(c => c.is_unsafe_to_print()) }

pub fn Field.must_be(self, expected: Str) -> Mistake {
  Mistake { line: @line, message: "{@key} must be {expected}, not \"{@text}\"" }
}
