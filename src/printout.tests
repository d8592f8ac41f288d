// Reads a printed report back, as a user would. It calls none of the code that wrote it.

// A line that ends in a count, such as "(3 times)", is read as that many lines.
pub data Line { at: Int, text: Text }

pub data Printout {
  timeline: List<Line> = [],
  unanswered: List<Line> = [],
  unacknowledged: List<Line> = [],
  table: List<List<Text>> = [],  // the cells of each row below the heading
  summary: List<Text> = [],
}

// How many of the timeline's lines have these words in them.
pub fn Printout.count(self, words: Str) -> Int {
  @timeline.count(line => line.text.contains(words))
}

pub fn read_report(report: Str) -> Printout {
  var printout = Printout {}
  for section in report.split_text("\n\n") {
    lines = section.lines()
    match lines[0] {
      "Timeline" => printout.timeline = timed_lines(lines[1..])
      "Never answered" => printout.unanswered = timed_lines(lines[1..])
      "Never acknowledged" => printout.unacknowledged = timed_lines(lines[1..])
      title if title.starts_with("Check ") => printout.table = lines[1..].map(cells)
      else => printout.summary = lines.map(line => copy line)
    }
  }

  printout
}

fn timed_lines(lines: [Str]) -> List<Line> {
  lines.flat_map(line => {
    (time, some(rest)) = line.trim().cut_text("  ") else panic("a line starts with its time")
    (text, repeats) = rest.cut_text(" (")
    count = if repeats is some(words) { number(words.trim_suffix(" times)")) } else { 1 }
    List.filled(count, Line { at: number(time.trim_suffix("ms")), text })
  })
}

fn cells(row: Str) -> List<Text> {
  row.split_text("  ").filter_map(cell => if cell.is_blank() { none } else { copy cell.trim() })
}

pub fn number(digits: Str) -> Size {
  digits.replace(",", "").parse_digits(10) else panic("expected a number")
}
