// Reads a length in millimeters, which is an edge, a center's coordinate or a side.
part of millimeters

import decimal
import format
import json { Json }
import ./rounding

// A length is rounded as it's read, so every other rule only sees the rounded one.
pub Millimeters is Json {
  // Json needs a writer too, though the command never writes any.
  fn put_to(self, edit out: json.Out, _: format.Levels) { out.put_units(@units, 3) }

  fn get_from<I: format.Reader of json.In>(edit input: I, _: format.Levels) -> Millimeters? {
    match try input.json(value => read_length(value)) {
      :rounded(length) => length
      :refused(reason) => input.read_or_unfit(none, reason.message)
    }
  }
}

table Refusal  | message: Str {
  null         | "is null"
  not_a_number | "must be a number"
  too_large    | "is out of range"
}

type Reading = rounded(Millimeters) | refused(Refusal)

// Reads the text of one JSON value, which should be a number, or a number in quotes.
fn read_length(value: Str) -> Reading {
  // This only saves time, on a length that needs no rounding.
  if Millimeters.read(value) is some(exact) { return :rounded(exact) }

  if value == "null" { return :refused(:null) }
  quoted = json.unquote(value) else return round_length(value)
  if json.Number.of(quoted) is none { return :refused(:not_a_number) }
  round_length(quoted)
}

fn round_length(text: Str) -> Reading {
  number = decimal.split(text) else return :refused(:not_a_number)
  :rounded(Millimeters.units(rounding.to_thousandths(number) else return :refused(:too_large)))
}
