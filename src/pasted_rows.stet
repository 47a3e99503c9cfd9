// Reading the text that an officer has pasted. A row is one of its lines, cut into cells.
import calls
import csv
import email { Email }
import unicode
import ../share/measures { Age, Name }
import ./pupils { Places, PupilDetails }
import ./rows { Pupil }
import ./spelling

// `number` is the one that the spreadsheet shows, so it counts blank rows.
pub data Row { number: Int, cells: Cells }

// A row with a stray quotation mark is kept, since it's only refused if those above it are good.
pub type Cells = read(List<Text>) | stray_quote

// ## From text to rows

// Leaves out blank rows, and any headings at the top.
pub fn rows_in(pasted: Str) -> List<Row> {
  filled = filled_rows(pasted)
  first = filled.find_where(row => not row.is_heading())
    else fail calls.invalid("Paste at least one pupil's row.", field: "pasted")
  filled[first..]
}

// The first row that isn't blank decides what separates the cells, which is tabs if they were
// copied from a spreadsheet.
fn filled_rows(pasted: Str) -> List<Row> {
  var rows = List<Row>(), decided: csv.Separator? = none
  for at, line in with_plain_endings(pasted).split('\n') {
    if line.is_blank() { continue }
    separator: csv.Separator = decided else (if line.has('\t') { '\t' } else { ',' })
    cells = cells_in(line, separator)
    if cells is :read(found) and found.all(cell => cell.is_blank()) { continue }
    decided = separator
    rows.push(Row { number: at + 1, cells })
  }

  rows
}

// "\r\r\n" is what a program on Windows leaves if it writes "\r\n" to a text file, which adds a
// "\r" of its own. Taking that for two endings would put a blank row after each, and so misnumber
// them.
fn with_plain_endings(text: Str) -> Text {
  text.replace("\r\r\n", "\n").replace("\r\n", "\n").replace("\r", "\n")
}

// Each line is read by itself, so that no quotation mark reaches into the next.
fn cells_in(line: Str, separator: csv.Separator) -> Cells {
  leniency = csv.Leniency { quotes: :allow_stray, trim_around_quotes: true }
  records = csv.rows(csv.repair(line, separator, leniency), separator) catch _ {
    return :stray_quote
  }

  :read(records.first() else return :stray_quote)
}

fn Row.is_heading(self) -> Bool {
  @cells is :read(cells) and spelling.key(cells.get(1) else "") == "age"
}

// ## From a row to a pupil

// The record that the row gives, whether or not it's for a listed pupil.
pub fn pupil_in(places: Places, row: Row) -> Pupil {
  :read(cells) = row.cells else fail calls.invalid(
    "It has a stray quotation mark. One that opens a cell has to be closed on the same line."
  )
  places.pupil_from(details_from(cells))
}

fn details_from(cells: [Text]) -> PupilDetails {
  trimmed = cells.map(cell => Text(unicode.trim(cell)))
  [name, age, home, school, ..] =
    trimmed else fail calls.invalid("It needs a name, an age, a home corner and a school.")
  if trimmed[min(trimmed.size, 6)..].any(cell => not cell.is_empty()) {
    fail calls.invalid("It has more than six columns.")
  }

  PupilDetails {
    name: Name.of(name) else fail calls.invalid("A name has 1 to 100 characters."),
    age: Age.of(age.to_int() else 0) else fail calls.invalid("An age is a number from 3 to 21."),
    home,
    school,
    parent: address_from(trimmed.get(4) else ""),
    other_parent: address_from(trimmed.get(5) else ""),
  }
}

fn address_from(cell: Str) -> Email? {
  if cell.is_empty() { return none }
  Email.read(cell) else fail calls.invalid("A parent's email address isn't valid.")
}
