// Matches rows by their key fields.
import ./groups { Row }

// The values stay apart. Joined into one text, "BH1" and "1" would match "BH" and "11".
pub type Key = List<Text>

// Returns none if the row lacks one of the fields. Such a row matches no other.
pub fn key_of(row: Row, headings: [Text]) -> Key? {
  claim (result is not none) == every heading in headings { row.value(heading) is not none }
  claim if result is some(key) {
    key.size == headings.size and every i in 0..key.size { row.value(headings[i]) == key[i] }
  }

  var key: Key = []
  for heading in headings { key.push(try row.value(heading)) }
  key
}

// Returns, for each row, the index of another that has the same key. The first of them gets one
// too, since nothing says that it's the right one.
pub fn find_duplicates(rows: [Row], headings: [Text]) -> List<Size?> {
  claim result.size == rows.size
  claim every i, found in result {
    match found {
      some(j) => j < rows.size and j != i and rows_match(rows[i], rows[j], headings)
      none => every j in 0..rows.size { j == i or not rows_match(rows[i], rows[j], headings) }
    }
  }

  keys = rows.map(row => key_of(row, headings))
  spans = index_keys(keys)
  List.filled_by(keys.size, index => {
    key = try keys[index]
    Span { first, last } = spans[key]
    if first != index { first } else if last != index { last } else { none }
  })
}

// Returns, for each row, the span of the others that match it under all of these headings.
pub fn find_matches(rows: [Row], others: [Row], headings: [Text]) -> List<Span?> {
  claim result.size == rows.size
  claim every i, row in rows { is_span_for(result[i], row, others, headings) }

  spans = index_keys(others.map(other => key_of(other, headings)))
  rows.map(row => spans.get(try key_of(row, headings)))
}

// The first and last positions at which a key is found.
pub data Span { first: Size, last: Size }

fn index_keys(keys: [Key?]) -> Map<Key, Span> {
  claim is_index_of(result, keys)

  var spans = Map<Key, Span>()
  for index, found in keys {
    invariant is_index_of(spans, keys[..index])

    key = found else continue
    spans.get_or_insert(key, Span { first: index, last: index }).last = index
  }

  spans
}

// The terms that the claims use.

pub spec fn rows_match(a: Row, b: Row, headings: [Text]) -> Bool {
  every heading in headings {
    a.value(heading) is not none and a.value(heading) == b.value(heading)
  }
}

pub spec fn is_span_for(found: Span?, row: Row, others: [Row], headings: [Text]) -> Bool {
  span = found else return every other in others { not rows_match(row, other, headings) }
  span.first <= span.last < others.size
    and rows_match(row, others[span.first], headings)
    and rows_match(row, others[span.last], headings)
    and every j, other in others {
      if rows_match(row, other, headings) { span.first <= j <= span.last }
    }
}

spec fn is_index_of(spans: Map<Key, Span>, keys: [Key?]) -> Bool {
  (every key, span in spans {
    span.first <= span.last < keys.size and keys[span.first] == key and keys[span.last] == key
  })
    and every i, found in keys {
      if found is some(key) { spans.has(key) and spans[key].first <= i <= spans[key].last }
    }
}
