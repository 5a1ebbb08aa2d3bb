// Finds which item of a list a JSON error is in. The error's path has only the item's place, as in
// quotes[1].saved_at, but a planner knows the item by its name or its number.
import json

// `field` is the rest of the path, and is none if the error is about the item as a whole.
pub data Culprit<T> { identity: T, field: Text? }

// `identify` reads what the caller wants to know of the item. Returns none if that can't be read,
// or if the error isn't in an item of this list.
pub fn culprit_in<T: Owned>(
  source: [u8],
  error: json.Error,
  list: Str,
  identify: fn(json.Node) -> T?,
) -> Culprit<T>? {
  (place, some(rest)) = (try error.path.strip_prefix("{list}[")).cut(']') else return none
  field: Text? = if rest.is_empty() { none } else { Text(try rest.strip_prefix(".")) }
  doc = json.parse(source) catch _ { return none }
  Culprit { identity: try identify(doc.at(list).item(try place.to_int())), field }
}
