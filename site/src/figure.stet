// A gauge or a measurement as it's typed in a field, with any number of decimals.
import unicode
import ./sizing { Inches }

// A field leaves text alone if it reads as the value that's shown. `typed` sets 5.634 apart from
// 5.63, so that the field is given the rounded figure.
pub data Figure { typed: Text, rounded: Inches }

pub fn Figure.new(number: Inches) -> Figure { Figure { typed: "{number}", rounded: number } }

pub Figure is Shown, FromText {
  fn text(self) -> Text { @typed }

  fn read(typed: Str) -> Figure? { Figure { typed, rounded: try rounded(respelled(typed)) } }
}

type Thousandths = Decimal(3)

// Halves go up, so the decimals after the third make no difference.
fn rounded(number: Str) -> Inches? {
  kept = match number.cut('.') {
    (whole, some(decimals)) if decimals.bytes.all(byte => byte.is_digit()) =>
      "{whole}.{decimals.first_bytes(3)}"
    else => Text(number)
  }

  Inches.from_decimal(try Thousandths.read(kept), :half_up)
}

// A field only does this by itself for Stet's own numbers. No figure here is in the thousands, so a
// comma can only be a decimal mark.
fn respelled(typed: Str) -> Text {
  var plain = ""
  for char in typed.chars {
    if unicode.digit_value(char) is some(digit) {
      plain.add("{digit}")
    } else {
      plain.push_char(if char is ',' | '٫' | '．' { '.' } else { char })
    }
  }

  plain
}
