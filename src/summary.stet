// Prints the summary that layout.stet arranges.
import printf
import unicode
import ./dictionary { Dictionary, SummaryColumn }
import ./groups { Row }
import ./layout { Listed, Listing, Part }
import ./validation { Checked }

const faulty_mark = "!"

pub fn write(checked: Checked, dictionary: Dictionary) -> Text {
  var text = ""
  for part in layout.arrange(checked, dictionary) { text.add(write_part(part)) }
  text
}

fn write_part(part: Part) -> Text {
  if part.borehole is some(key) {
    name = printf.replace_control_chars(key.join(", "))
    return "Borehole {name}\n{write_listings(part.listings)}\n"
  }

  listings = part.listings.filter(listing => not listing.rows.is_empty())
  if listings.is_empty() { "" } else { "Rows that match no borehole\n{write_listings(listings)}\n" }
}

fn write_listings(listings: [Listing]) -> Text {
  var text = ""
  for listing in listings { text.add(write_listing(listing)) }
  text
}

fn write_listing(listing: Listing) -> Text {
  title = printf.replace_control_chars(listing.title)
  if listing.rows.is_empty() { return "  {title}: none\n" }
  "  {title}\n{unicode.format_table(table_of(listing), [:left, :right])}"
}

fn table_of(listing: Listing) -> List<List<Text>> {
  // Below the labels is a line for each row, which starts with its mark and its line number.
  claim result.size == listing.rows.size + 1
  claim every index, listed in listing.rows { is_line_for(result[index + 1], listed) }

  var table_rows: List<List<Text>> = [["  ", "Line"] + listing.shown.map(column => column.label)]
  for listed in listing.rows { table_rows.push(cells(listed, listing.shown)) }
  table_rows
}

fn cells(listed: Listed, shown: [SummaryColumn]) -> List<Text> {
  claim is_line_for(result, listed)

  row = listed.row
  values = ["{row.line}"] + shown.map(column => cell(row, column.heading))
  line = listed.fault_line else return [""] + values
  note = if line == row.line { "FAULTY" } else { "FAULTY HEADER, line {line}" }
  [faulty_mark] + values + [note]
}

// The unit goes with each value, since a repeated group may change it.
fn cell(row: Row, heading: Str) -> Text {
  column = row.header.columns.first_where(column => column.heading == heading) else return "?"
  value = row.value(heading) else return "?"
  if value.is_empty() { return "-" }
  is_format = column.data_type is some(:date_time | :elapsed_time)
  if column.unit.is_empty() or is_format { value } else { "{value} {column.unit}" }
}

spec fn is_line_for(line: [Text], listed: Listed) -> Bool {
  line.size >= 2
    and line[0] == (if listed.fault_line is none { "" } else { "!" })
    and line[1] == signed_decimal(listed.row.line)
}
