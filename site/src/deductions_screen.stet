// What an officer passes on to payroll each month.
import browser
import csv
import fields
import icons { Icon }
import locale
import time { YearMonth }
import extra/data_table { DataTable, column }
import ../../src/deductions { Deduction }
import ../../src/people
import ./calendar { MonthStepper, local_today }
import ./layout { Shell }
import ./parts { Named }

// Payroll needs the email address, since two people may share a name.
data Line { email: Text, days: Deduction }

Line is fields.Fields

view DeductionsScreen() at "/deductions" in Shell {
  live everyone = await Server.people.list()
  var shown = local_today()
  live month = @shown.year_month()
  live report = Server.deductions.report(@month)
  live omits_own = @report?.omits_own == true
  live emails = Map.of(@everyone, person => (person.id, person.email))
  live lines = @report?.rows.map(days => Line { email: @emails.get(days.donor_id) else "", days })
  live columns = [
    column("days.name", "Donor"),
    column("email", "Email"),
    column("days.in_month", "Used in {locale.date(@shown, :month)}"),
    column("days.in_all", "Used in all"),
    column("days.on_offer", "Still on offer"),
  ]
  live table = data_table.table(@lines, it => it.days.donor_id, @columns, default_sort: "days.name")

  <title>"Deductions"</title>
  <header>
    <hgroup>
      <h1>"Deductions"</h1>
      <p>"The days to take off each donor's vacation balance, by the month of the absence."</p>
    </hgroup>
    <button
      class="primary"
      disabled={@lines is none}
      on.click={download(@month, @lines else return, @omits_own)}
    >
      <Icon name={icons.download}/>"Download for payroll"
    </button>
  </header>
  if @omits_own {
    <p class="alert warning">
      "This leaves out the days given to you. Another officer has the full figures."
    </p>
  }
  <DataTable table={@table} label="Deductions" empty="No days have been used or are on offer.">
    view filters() { <MonthStepper shown={edit @shown}/> }
  </DataTable>
}

fn download(month: YearMonth, lines: [Line], omits_own: Bool) {
  var sheet = csv.Writer.for_people(',', [:words, :words])
  sheet.write_row(["Name", "Email", "Days used in {month}"])
  for line in lines.filter(it => it.days.in_month > 0).sorted_by(it => it.days.name[..]) {
    sheet.write_row([line.days.name, line.email, "{line.days.in_month}"])
  }

  // Payroll gets the file without the screen's warning.
  suffix = if omits_own { "-incomplete" } else { "" }

  // Without the byte-order mark, Excel garbles accented names.
  Files.download(File(["\u{feff}{sheet.take_text()}"], "deductions-{month}{suffix}.csv"))
}
