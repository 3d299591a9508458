// Reads the numbers that are typed for the spacing, the target and Trays. The first two have types
// of their own, since a field for a plain Decimal only takes a comma in a language that writes one,
// and a number pad may have no point in any language.
import decimal
import unicode
import ./job { Percent, Target }
import ./layout { Metres, Spacing }

pub data TypedSpacing { spacing: Spacing }

pub TypedSpacing is Shown {
  fn text(self) -> Text { "{@spacing}" }
}

pub TypedSpacing is FromText {
  fn read(text: Str) -> TypedSpacing? {
    TypedSpacing { spacing: try Spacing.of(Metres.units(try read_units(text, 2))) }
  }
}

pub data TypedTarget { target: Target }

pub TypedTarget is Shown {
  fn text(self) -> Text { "{@target}" }
}

pub TypedTarget is FromText {
  fn read(text: Str) -> TypedTarget? {
    TypedTarget { target: try Target.of(Percent.units(try read_units(text, 1))) }
  }
}

// Like a plain field, it also takes another script's digits, and the Arabic decimal mark.
pub fn read_units(text: Str, places: Int) -> Int? {
  var plain = ""
  for typed in text.chars {
    match unicode.digit_value(typed) {
      some(digit) => plain.add("{digit}")
      none => plain.push_char(if typed is ',' | '٫' { '.' } else { typed })
    }
  }

  decimal.read_entered(plain, places)
}
