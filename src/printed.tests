// Takes a printed report apart, so that tests can name its parts.

pub data HistoryRow { name: Text, entries: Text, corroborated: Text }

// The name includes any mark, such as "(absent)".
pub data WitnessRow {
  name: Text,
  shown: Text,
  endorses: Text,
  corroborated: Text,
  proof_range: Text,
}

// The two lines that open the exposure of a log that contradicted itself, and its table's cells.
pub data ExposureSection { contradiction: Text, warnings: Text, rows: List<List<Text>> }

pub data Report {
  verdict: Text,
  histories: List<HistoryRow>,
  witnesses: List<WitnessRow>,
  exposure_text: Text,  // all that --exposure added
  statistics: Text,
}

pub fn Report.new(text: Str) -> Report {
  sections = text.split_text("\n\n")
  [verdict, history_table, witness_table, .., statistics] =
    sections else panic("a report has four sections at least")

  histories = cells_of(history_table).map(cells => {
    [name, entries, corroborated] = cells else panic("a history's row has three cells")
    HistoryRow { name, entries, corroborated }
  })

  witnesses = cells_of(witness_table).map(cells => {
    [name, shown, endorses, corroborated, proof_range] =
      cells else panic("a witness's row has five cells")
    WitnessRow { name, shown, endorses, corroborated, proof_range }
  })

  exposure_text = sections[3..sections.size - 1].map(section => "{section}\n\n").join("")
  Report { verdict, histories, witnesses, exposure_text, statistics }
}

pub fn Report.exposure(self) -> ExposureSection {
  [opening, rows, ""] = @exposure_text.split_text("\n\n") else panic("there's no exposure's table")
  [contradiction, warnings] = opening.lines() else panic("two lines come before that table")
  ExposureSection { contradiction, warnings, rows: cells_of(rows) }
}

pub fn Report.rounds(self) -> Int { first_number_in(@statistics) }

// A table's rows, without its heading. Two spaces or more come between cells.
fn cells_of(section: Str) -> List<List<Text>> {
  section.lines()[1..].map(line => {
    line.split_text("  ").filter(cell => not cell.is_blank()).map(cell => "{cell.trim()}")
  })
}

// Returns the report from the output of a run with --trace, whose lines come first.
pub fn after_trace(output: Str) -> Str {
  output.cut_text("\n\n").1 else panic("a blank line follows the trace")
}

pub fn numbers_in(text: Str) -> List<Int> {
  text.replace(",", "").split_in(ascii_set(" @.\n")).filter_map(word => word.to_int())
}

pub fn first_number_in(text: Str) -> Int {
  numbers_in(text).first() else panic("the text has a number")
}

// How many entries a label such as "main@40" or "nothing" stands for.
pub fn length_in(label: Str) -> Int {
  if label == "nothing" { 0 } else { first_number_in(label) }
}
