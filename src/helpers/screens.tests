// Reading back what a page shows.
import test_tabs { BrowserTab, css }

// Reads back the table inside an element, leaving out avatars' initials and empty cells.
pub fn rows(tab: BrowserTab, inside: Str) -> List<Text> {
  cells = tab.texts(css("{inside} tbody tr:not([aria-hidden]) > *"))
  width = tab.count(css("{inside} thead th"))
  lines = cells.chunks(width).map(row => row.filter(cell => not cell.is_blank()).join(" | "))
  if tab.count(css("{inside} tbody .avatar")) == 0 { return lines }
  lines.map(line => Text(line.cut(' ').1 else ""))
}

// Returns a file's lines, without the quotes that a spreadsheet ignores.
pub fn downloaded(tab: BrowserTab, number: Int, sheet: Str) -> List<Text> {
  tab.click("Download run {number}'s {sheet}")
  file = tab.downloads().last() else panic("nothing was downloaded")
  expect file.name == "payroll-run-{number}-{sheet}.csv"
  expect file.body.starts_with("\u{feff}") and file.text().ends_with("\r\n")
  file.text().replace("\u{feff}", "").replace("\"", "").lines().map(line => Text(line))
}
