// Turns an error of the JSON decoder into a mistake that the forwarder can act on.
import json { Json, RawJson }
import scan
import ./labels
import ./mistakes { Mistake }
import ./money

pub fn explain(e: json.Error, source: Str) -> Mistake {
  if e.cause is :not_json {
    return Mistake { place: "", reason: "the description {e.reason}" }
  }

  line = if e.offset is some(offset) { "line {scan.position(source, offset).line}" } else { "" }
  place = [line, e.path].filter(part => not part.is_empty()).join(", ")

  // A type can give the decoder only a fixed reason, so these two are then shown the value.
  reason: Text = match "{e.reason}" {
    labels.unprintable_reason =>
      labels.why_unprintable(json.unquote(refused_value(e, source).text()) else panic("it's text"))
    money.refused_reason => money.why_refused(refused_value(e, source), currency_of(source))
    other => other.trim_prefix("{line}: ")  // Some of these begin with the line too.
  }

  Mistake { place, reason }
}

fn refused_value(e: json.Error, source: Str) -> RawJson {
  rest = source[(e.offset else panic("a value has an offset"))..]

  // The decoder goes on to refuse what follows the value, so the value is kept as it goes by.
  var value: RawJson? = none
  _ = json.read(rest, (edit input) => {
    value = json.get<RawJson>(edit input)
    value
  }) catch _ {}

  value else panic("the decoder has read it once")
}

// Just the currency, which can be read even if the rest has a mistake.
data Priced is Json { currency: Text }

fn currency_of(source: Str) -> Text? {
  // Unlike `try_decode`, this skips a byte-order mark, as `decode_strict` does.
  Priced { currency } = json.decode<Priced>(source) catch _ { return none }
  currency
}
