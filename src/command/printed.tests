// Reads a report's tables back, so that a test can ask for a cell by its column's heading.

pub data Row { headings: List<Text>, cells: List<Text> }

// Returns the rows of the table whose title begins with these words.
pub fn table_rows(output: Str, title: Str) -> List<Row> {
  section = output.split_text("\n\n").first_where(text => text.starts_with(title))
    else panic("no such table")
  lines = section.lines()
  lines[2..].map(line => Row { headings: cells_of(lines[1]), cells: cells_of(line) })
}

// Two spaces or more separate the cells, which may have single spaces inside them.
fn cells_of(line: Str) -> List<Text> {
  line.split_text("  ").map(cell => "{cell.trim()}").filter(cell => not cell.is_empty())
}

pub fn Row.cell(self, heading: Str) -> Text {
  expect @cells.size == @headings.size
  @cells[@headings.find_where(text => text == heading) else panic("no such column")]
}

pub fn Row.number(self, heading: Str) -> Int { @cell(heading).to_int() else panic("not a number") }

// Returns a task's rows in the table of chosen points.
pub fn stretch_rows(output: Str, task: Str) -> List<Row> {
  table_rows(output, "Chosen points").filter(row => row.cell("task") == task)
}
