// The runs that have been made, and their files for payroll.
import browser
import csv
import icons { Icon }
import locale
import extra/data_table { column }
import ../../src/payroll { Listing }

type Sheet = donors | recipients

pub view PastRunsSection(runs: List<Listing>) {
  live columns = [
    column("number", "Run"),
    column("cutoff", "Cutoff"),
    column("confirmed_by", "Confirmed by"),
    column("confirmed_at", "When"),
    column("deducted", "Deducted"),
    column("refunded", "Refunded"),
    column("downloads", "Downloads", has_data: false),
  ]
  live table = data_table.table(runs, it => "{it.number}", @columns, default_sort: "-number")

  <section id="past-runs">
    <h2>"Past runs"</h2>
    <data_table.Table table={@table} label="Past runs" empty="No runs have been made.">
      view cell(run, field) {
        match field {
          "cutoff" => "{locale.date(run.cutoff)}"
          "confirmed_at" => "{locale.date_time(run.confirmed_at)}"
          "downloads" if run.payroll_had_it => <span class="badge">
            "Payroll already has these"
          </span>
          "downloads" => <div class="row">
            <DownloadButton number={run.number} sheet={:donors}>"Donors"</DownloadButton>
            <DownloadButton number={run.number} sheet={:recipients}>"Recipients"</DownloadButton>
          </div>
          else => "{@table.cell_text(run, field)}"
        }
      }
    </data_table.Table>
    <data_table.Footer table={@table}/>
  </section>
}

view DownloadButton(number: Int, sheet: Sheet, children: view()) {
  <button
    class="ghost small"
    aria-label="Download run {number}'s {sheet.name}"
    on.click={await download(number, sheet)}
  >
    <Icon name={icons.download}/>children()
  </button>
}

// This asks the server each time, since the officer may have had an appeal since the screen opened.
fn download(number: Int, sheet: Sheet) {
  sheets = await Server.payroll.download(number)
  var file = csv.Writer.for_people(',', [:words, :words])
  match sheet {
    :donors => {
      file.write_row(["Name", "Email", "Deduct", "Refund", "Net"])
      for it in sheets.donors {
        file.write_row([
          it.contact.name,
          it.contact.email,
          "{it.deduct}",
          "{it.refund}",
          "{it.net}",
        ])
      }
    }
    :recipients => {
      file.write_row(["Name", "Email", "Date", "Days"])
      for it in sheets.recipients {
        file.write_row([it.contact.name, it.contact.email, "{it.date}", "{it.days}"])
      }
    }
  }

  // Without the byte-order mark, Excel garbles accented names.
  Files.download(File(["\u{feff}{file.take_text()}"], "payroll-run-{number}-{sheet.name}.csv"))
}
