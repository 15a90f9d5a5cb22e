// Where an officer picks a cutoff, reads what payroll would be told, and confirms it.
import calls
import locale
import time { Date }
import extra/data_table { column }
import widgets/toasts
import ../../src/payroll { Preview }
import ../../src/sheets { DonorLine, RecipientLine }
import ./calendar { local_today }

fn first_cutoff(last_cutoff: Date?) -> Date {
  end_of_last_month = local_today().with_day(1).plus_days(-1) else panic("it isn't the year 0")
  if last_cutoff is some(last) and last > end_of_last_month { last } else { end_of_last_month }
}

pub view NextRunSection(last_cutoff: Date?) {
  var cutoff: Date? = first_cutoff(last_cutoff)
  var is_marked = false

  <section id="next-run">
    <hgroup>
      <h2>"Next payroll run"</h2>
      <p>
        "It deducts each absence up to the cutoff that hasn't been sent, and refunds each sent one that has been removed."
      </p>
    </hgroup>

    // A choice that was left here last month mustn't come back.
    <div class="stack short-form" data-never-store="">
      <label>"Cutoff date" <input type="date" value={edit @cutoff}/></label>
      if last_cutoff is none {
        <div>
          <label>
            <input type="checkbox" checked={edit @is_marked}/> "Payroll already has these"
          </label>
          <small class="muted">
            "Only the first run can be marked like this. It counts as sent, and has no downloads."
          </small>
        </div>
      }
    </div>
    if @cutoff is some(cutoff) {
      <RunPreview
        key={cutoff.day_number()}
        cutoff={cutoff}
        payroll_had_it={@is_marked and last_cutoff is none}
      />
    }
  </section>
}

view RunPreview(cutoff: Date, payroll_had_it: Bool) {
  live preview = Server.payroll.preview(cutoff)

  if @preview.failure is some(refusal) {
    <p class="alert danger" role="alert">{refusal.message}</p>
  } else if @preview is some(shown) {
    <RunForm cutoff={cutoff} payroll_had_it={payroll_had_it} preview={shown}/>
  }
}

view RunForm(cutoff: Date, payroll_had_it: Bool, preview: Preview) {
  live decision = calls.deciding_on(preview.fingerprint)
  live is_empty = preview.sheets.donors.is_empty()

  if @is_empty {
    <p class="alert">"There's nothing to deduct or refund up to {locale.date(cutoff)}."</p>
  } else {
    <DonorsSheet lines={preview.sheets.donors}/>
    <RecipientsSheet lines={preview.sheets.recipients}/>
  }
  <form
    on.submit={
      number = await Server.payroll.confirm(cutoff, @decision.seen, payroll_had_it)
      toasts.show("Run {number} is confirmed.", kind: :success)
    }
  >
    <div class="row">
      <button class="primary" disabled={@is_empty}>"Confirm run"</button>
      <small class="muted">"A run can't be edited or undone. The next one corrects it."</small>
    </div>
  </form>
}

view DonorsSheet(lines: List<DonorLine>) {
  live columns = [
    column("contact.name", "Name"),
    column("contact.email", "Email"),
    column("deduct", "Deduct"),
    column("refund", "Refund"),
    column("net", "Net"),
  ]
  live table = data_table.table(lines, it => it.donor_id, @columns)

  <div id="donors-sheet" class="sheet-preview">
    <h3>"Donors"</h3>
    <data_table.Table table={@table} label="Donors"/>
    <data_table.Footer table={@table}/>
  </div>
}

view RecipientsSheet(lines: List<RecipientLine>) {
  live columns = [
    column("contact.name", "Name"),
    column("contact.email", "Email"),
    column("date", "Date"),
    column("days", "Days"),
  ]
  live table = data_table.table(lines, it => "{it.recipient_id} {it.date}", @columns)

  <div id="recipients-sheet" class="sheet-preview">
    <h3>"Recipients"</h3>
    <data_table.Table
      table={@table}
      label="Recipients"
      empty="The dates that are paid for don't change."
    />
    <data_table.Footer table={@table}/>
  </div>
}
