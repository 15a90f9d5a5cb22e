// The dialogs in which an officer records how many days colleagues may give.
import editing { Draft }
import widgets/combobox { MultiSelect, Option }
import widgets/dialog
import ../../share/days { in_days }
import ../../src/appeals { Summary }
import ../../src/donors { Donor }
import ../../src/people
import ./layout { Field }
import ./parts { options_for }
import ./promised_days { PromisedDays }

pub view AskDialog(summary: Summary, donors: List<Donor>, on.close) {
  live everyone = Server.people.list()
  live asked = Set.of(donors.filter(it => it.days.allowed > 0).map(it => it.id))
  live others =
    (@everyone else []).filter(it => it.id != summary.recipient_id and not @asked.has(it.id))
  live askable = options_for(@others, "")
  var chosen: List<Option> = []
  var search = ""

  <dialog.Dialog aria-label="Ask colleagues to give" on.close={on.close()}>
    <form
      on.submit={
        // allow(unchecked-edit): this only adds donors, and the server refuses any who are there.
        await Server.donors.ask(summary.id, form)
        on.close()
      }
    >
      <h2>"Ask colleagues to give"</h2>
      <div class="picker">
        <label for="colleagues">"Colleagues"</label>
        <button type="button" class="link" on.click={@chosen = @askable}>
          "Choose all {@askable.size}"
        </button>
        <MultiSelect
          id="colleagues"
          name="donor_ids"
          placeholder="Type a name"
          autofocus
          chosen={@chosen}
          options={options_for(@others, @search)}
          on.search={@search = value}
          on.change={@chosen = value}
        />
      </div>
      <Field label="Days that each may give" name="limit" type="number" required/>
      <p class="muted">"This is only a limit. Each of them decides whether to offer any."</p>
      <footer>
        <button type="button" on.click={on.close()}>"Cancel"</button>
        <button class="primary">"Ask"</button>
      </footer>
    </form>
  </dialog.Dialog>
}

pub view LimitDialog(id: Str, donor: Donor, email: Str, on.close) {
  var draft = Draft.of(donor.days.allowed)

  <dialog.Dialog aria-label="Change a limit" on.close={on.close()}>
    <form
      edits={edit @draft}
      key={donor.id}
      on.submit={
        await Server.donors.set_limit(id, donor.id, form)
        on.close()
      }
    >
      <hgroup>
        <h2>"Limit for {donor.name}"</h2>
        if not email.is_empty() { <p class="address">{email}</p> }
      </hgroup>
      <Field label="Days that they may give" type="number" value={edit @draft} required/>
      <p class="muted">
        "They've offered {in_days(donor.days.offered)}, with {donor.days.used} used. A limit below their offer hands the difference back to them."
      </p>
      <PromisedDays person_id={donor.id}/>
      <footer>
        <button type="button" on.click={on.close()}>"Cancel"</button>
        <button class="primary">"Save"</button>
      </footer>
    </form>
  </dialog.Dialog>
}
