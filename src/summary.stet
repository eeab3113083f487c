// Prints the summary that layout.stet arranges.
import printf
import unicode
import ./dictionary { Dictionary, SummaryColumn }
import ./groups { Row }
import ./keys { Key }
import ./layout { Listed, Listing, Section }
import ./validation { Checked }

const faulty_mark = "!"
const no_borehole_heading = "Rows that match no borehole\n"
const ungrouped_title = "Rows in no known group"

// With an ID, the other boreholes aren't printed. A row that matches no borehole, or is in no known
// group, may be this one's, so those stay.
pub fn write(checked: Checked, dictionary: Dictionary, id: Str? = none) -> Text {
  // A section is hidden only if it's another borehole's.
  spec runs = layout.ungrouped_runs(checked.groups, dictionary)
  claim result
    == layout.arrange(checked, dictionary)
        .filter(section => not is_other_borehole(section, id))
        .flat_map(section => write_section(section, runs.size > 0).into_bytes())
      + write_ungrouped(runs).bytes

  ungrouped = layout.ungrouped_runs(checked.groups, dictionary)
  has_ungrouped = not ungrouped.is_empty()
  var text = ""
  for section in layout.arrange(checked, dictionary) {
    if id is some(wanted) and section.borehole is some([key]) and key != wanted { continue }
    text.add(write_section(section, has_ungrouped))
  }

  text.add(write_ungrouped(ungrouped))
  text
}

fn write_ungrouped(runs: [[Row]]) -> Text {
  require every run in runs { run.size > 0 }
  claim runs.is_empty()
    or result
      == "Rows in no known group\n".bytes
        + runs.flat_map(run => write_run(run).into_bytes())
        + "\n".bytes

  if runs.is_empty() { return "" }
  var text = "{ungrouped_title}\n"
  for run in runs { text.add(write_run(run)) }
  text.add("\n")
  text
}

fn write_run(rows: [Row]) -> Text {
  require rows.size > 0
  claim result.starts_with("! ".bytes + rows.size.with_noun("row").bytes)

  first = rows[0].line
  last = rows[rows.size - 1].line
  lines = if rows.size == 1 { "line {first}" } else { "lines {first} to {last}" }
  "{faulty_mark} {rows.size.with_noun("row")} on {lines}\n"
}

fn write_section(section: Section, has_ungrouped: Bool) -> Text {
  // A listing is skipped only if it has no rows.
  spec with_rows = section.listings.filter(listing => not listing.rows.is_empty())
  claim if section.borehole is some(key) {
    result
      == write_heading(key).bytes
        + write_listings(section.listings, has_ungrouped).bytes
        + "\n".bytes
  } else if with_rows.size > 0 {
    result
      == no_borehole_heading.bytes
        + with_rows.flat_map(listing => write_listing(listing, has_ungrouped).into_bytes())
        + "\n".bytes
  }

  if section.borehole is some(key) {
    return "{write_heading(key)}{write_listings(section.listings, has_ungrouped)}\n"
  }

  listings = section.listings.filter(listing => not listing.rows.is_empty())
  if listings.is_empty() {
    ""
  } else {
    "{no_borehole_heading}{write_listings(listings, has_ungrouped)}\n"
  }
}

fn write_heading(borehole: Key) -> Text {
  "Borehole {printf.replace_control_chars(borehole.join(", "))}\n"
}

fn write_listings(listings: [Listing], has_ungrouped: Bool) -> Text {
  claim result == listings.flat_map(listing => write_listing(listing, has_ungrouped).into_bytes())

  var text = ""
  for listing in listings { text.add(write_listing(listing, has_ungrouped)) }
  text
}

fn write_listing(listing: Listing, has_ungrouped: Bool) -> Text {
  claim listing.rows.is_empty()
    or result.ends_with(unicode.format_table(table_of(listing), [:left, :right]))
  claim if listing.rows.is_empty() { result.ends_with(": none\n") == not has_ungrouped }

  title = printf.replace_control_chars(listing.title)
  if listing.rows.is_empty() {
    if has_ungrouped { return "  {title}: none found (see \"{ungrouped_title}\")\n" }
    return "  {title}: none\n"
  }

  "  {title}\n{unicode.format_table(table_of(listing), [:left, :right])}"
}

fn table_of(listing: Listing) -> List<List<Text>> {
  // Below the labels is a line for each row, which starts with its mark and its line number.
  claim result.size == listing.rows.size + 1
  claim every index, listed in listing.rows { is_line_for(result[index + 1], listed) }

  var table_rows: List<List<Text>> = [["  ", "Line"] + listing.shown.map(column => column.label)]
  for listed in listing.rows { table_rows.push(cells(listed, listing.shown)) }
  table_rows
}

fn cells(listed: Listed, shown: [SummaryColumn]) -> List<Text> {
  claim is_line_for(result, listed)

  row = listed.row
  values = ["{row.line}"] + shown.map(column => cell(row, column.heading))
  line = listed.fault_line else return [""] + values
  note = if line == row.line { "FAULTY" } else { "FAULTY HEADER, line {line}" }
  [faulty_mark] + values + [note]
}

// The unit goes with each value, since a repeated group may change it.
fn cell(row: Row, heading: Str) -> Text {
  index = row.column_index(heading) else return "?"
  column = row.header.columns[index]
  value = row.values[index]
  if value.is_empty() { return "-" }
  is_format = column.data_type is some(:date_time | :elapsed_time)
  if column.unit.is_empty() or is_format { value } else { "{value} {column.unit}" }
}

// The terms that the claims use.

spec fn is_other_borehole(section: Section, id: Str?) -> Bool {
  id is some(wanted) and section.borehole is some([other]) and other != wanted
}

spec fn is_line_for(line: [Text], listed: Listed) -> Bool {
  line.size >= 2
    and line[0] == (if listed.fault_line is none { "" } else { "!" })
    and line[1] == signed_decimal(listed.row.line)
}
