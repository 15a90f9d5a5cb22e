// Payroll runs, and each month's deductions for reference.
import fields
import locale
import extra/data_table { DataTable, column }
import ../../src/deductions { MonthlyRow }
import ../../src/people
import ./calendar { MonthStepper, local_today }
import ./layout { Shell }
import ./next_run_section { NextRunSection }
import ./past_runs_section { PastRunsSection }
import ../../src/payroll

// It has the email address, since two people may share a name.
data Line { email: Text, days: MonthlyRow }

Line is fields.Fields

view DeductionsScreen() at "/deductions" in Shell {
  live everyone = await Server.people.list()
  var shown = local_today()
  live month = @shown.year_month()
  live report = Server.deductions.report(@month)
  live omits_own = @report?.omits_own == true
  live emails = Map.of(@everyone, person => (person.id, person.email))
  live lines = @report?.rows.map(days => Line { email: @emails.get(days.donor_id) else "", days })
  live columns = [
    column("days.name", "Donor"),
    column("email", "Email"),
    column("days.in_month", "Used in {locale.date(@shown, :month)}"),
    column("days.in_all", "Used in all"),
    column("days.on_offer", "Still on offer"),
  ]
  live table = data_table.table(@lines, it => it.days.donor_id, @columns, default_sort: "days.name")

  <title>"Deductions"</title>
  <hgroup>
    <h1>"Deductions"</h1>
    <p>"The days to take off each donor's vacation balance, and to pay each recipient for."</p>
  </hgroup>
  <PayrollRuns/>
  <section id="monthly">
    <hgroup>
      <h2>"By month"</h2>
      <p>
        "For reference, each donor's days by the month of the absence, whether or not they've been sent."
      </p>
    </hgroup>
    if @omits_own {
      <p class="alert warning">
        "This leaves out the days given to you. Another officer has the full figures."
      </p>
    }
    <DataTable table={@table} label="Deductions" empty="No days have been used or are on offer.">
      view filters() { <MonthStepper shown={edit @shown}/> }
    </DataTable>
  </section>
}

// The list isn't awaited, so that an officer who is refused it keeps the monthly table.
view PayrollRuns() {
  live runs = Server.payroll.list()

  if @runs.failure is some(refusal) {
    <p class="alert">{refusal.message}</p>
  } else if @runs is some(newest_first) {
    <NextRunSection last_cutoff={newest_first.first()?.cutoff}/>
    <PastRunsSection runs={newest_first}/>
  }
}
