// What the dealer can type for one tray.

// A weight in hundredths of a gram, up to 9,999.99 g. Whole numbers keep every total exact.
pub type Catch = Int where 0 <= it <= 999_999

// A tray that's `left_out` has no catch of its own, because of a wheel or a spill. A `blank` one
// hasn't been typed yet. Neither is the same as a tray that caught nothing.
pub type Entry = blank | unreadable | left_out | caught(Catch)

type Grams = Decimal(2)

pub fn Entry.parse(typed: Str) -> Entry {
  claim (result is :blank) == typed.trim().is_empty()

  // Only an x has a tray estimated. Any other mark, such as a dash, could have meant zero.
  claim (result is :left_out) == (typed.trim() is "x" | "X")

  // Nothing with a letter, a sign or a gap in it is taken for a weight.
  claim if result is :caught(_) {
    every byte in typed.trim().bytes { byte is '0'..='9' | '.' | ',' }
  }

  text = typed.trim()
  if text.is_empty() { return :blank }
  if text is "x" | "X" { return :left_out }
  :caught(parse_catch(text) else return :unreadable)
}

// Every weight that's typed to two places is read as itself.
pub proof fn reads_every_weight(weight: Catch) {
  claim Entry.parse("{Grams.units(weight)}") == :caught(weight)
}

// Some phones offer only a comma for the decimal point. A sign or an exponent is a slip, and so is
// "1,200", which could mean either 1.2 or 1200.
fn parse_catch(text: Str) -> Catch? {
  if not text.bytes.all(byte => byte is '0'..='9' | '.' | ',') { return none }
  if text.cut(',').1 is some(places) and places.size > 2 { return none }
  grams = try Grams.read(text.replace(",", "."))
  Catch.of(grams.units)
}

pub fn Entry.weight(self) -> Catch? {
  if self is :caught(weight) { weight } else { none }
}
