// The dialogs that open an appeal and edit one.
import editing { Draft }
import router
import widgets/combobox
import widgets/dialog
import ../../src/appeals { Details, Summary }
import ./layout { Field }
import ./parts { options_for }
import ../../src/people

pub view OpenDialog(on.close) {
  live everyone = Server.people.list()
  var search = ""
  var draft = Draft<Details>.blank()

  <dialog.Dialog aria-label="New appeal" on.close={on.close()}>
    <form
      edits={edit @draft}
      key={1}
      on.submit={
        id = await Server.appeals.open(form)
        router.push("/appeals/{id}")
      }
    >
      <h2>"New appeal"</h2>
      <div>
        <label>
          "Who needs leave?"
          <combobox.SearchableSelect
            name="recipient_id"
            options={@everyone.map(people => options_for(people, @search))}
            on.search={@search = value}
            placeholder="Type a name"
            required
          />
        </label>
      </div>
      <DetailsFields details={edit @draft}/>
      <footer>
        <button type="button" on.click={on.close()}>"Cancel"</button>
        <button class="primary">"Open appeal"</button>
      </footer>
    </form>
  </dialog.Dialog>
}

pub view EditDialog(summary: Summary, on.close) {
  var draft = Draft.of(summary.details)

  <dialog.Dialog aria-label="Edit appeal" on.close={on.close()}>
    <form
      edits={edit @draft}
      key={summary.id}
      on.submit={
        await Server.appeals.update(summary.id, form)
        on.close()
      }
    >
      <h2>"Edit appeal"</h2>
      <DetailsFields details={edit @draft}/>
      <footer>
        <button type="button" on.click={on.close()}>"Cancel"</button>
        <button class="primary">"Save"</button>
      </footer>
    </form>
  </dialog.Dialog>
}

view DetailsFields(edit details: Draft<Details>) {
  <Field label="Days needed, roughly" type="number" value={edit @details.days_needed} required/>
  <div>
    <label>
      "Message to colleagues"
      <textarea rows="3" data-never-store="" value={edit @details.message}></textarea>
    </label>
    <small class="muted">
      "The colleagues you ask will read this. The employee isn't shown it, so agree its wording with them first."
    </small>
  </div>
}
