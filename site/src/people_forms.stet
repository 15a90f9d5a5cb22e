// The dialogs that invite someone and correct a name or an address.
import editing { Draft }
import widgets/dialog
import widgets/toasts
import ../../src/people { Person }
import ../../src/roles { Role }
import ./layout { Field }

pub table title_of(role: Role) -> Str {
  :employee => "Employee"
  :officer  => "Personnel officer"
  :admin    => "Admin"
}

pub view InviteDialog(is_admin: Bool, on.close) {
  <dialog.Dialog aria-label="New invitation" on.close={on.close()}>
    <form
      on.submit={
        await Server.people.invite(form)
        toasts.show("Their invitation is on its way.", kind: :success)
        on.close()
      }
    >
      <h2>"New invitation"</h2>
      <Field label="Their name" name="name" required autocomplete="off"/>
      <Field label="Their email" name="email" type="email" required autocomplete="off"/>
      <label>
        "Their role"
        <select name="role">
          for role in Role.all.filter(it => is_admin or it is :employee) key role {
            <option value={role}>{title_of(role)}</option>
          }
        </select>
      </label>
      if is_admin {
        <p class="muted">
          "Officers see who gave to every appeal but their own. An admin can also demote or disable any other admin, including you."
        </p>
      }
      <footer>
        <button type="button" on.click={on.close()}>"Cancel"</button>
        <button class="primary">"Invite"</button>
      </footer>
    </form>
  </dialog.Dialog>
}

pub view RenameDialog(person: Person, on.close) {
  var draft = Draft.of(person.name)

  <dialog.Dialog aria-label="Rename someone" on.close={on.close()}>
    <form
      edits={edit @draft}
      key={person.id}
      on.submit={
        await Server.people.rename(person.id, form)
        on.close()
      }
    >
      <h2>"Rename {person.name}"</h2>
      <Field label="Their name" value={edit @draft} required/>
      <footer>
        <button type="button" on.click={on.close()}>"Cancel"</button>
        <button class="primary">"Save"</button>
      </footer>
    </form>
  </dialog.Dialog>
}

pub view AddressDialog(person: Person, on.close) {
  var draft = Draft.of(person.email)

  <dialog.Dialog aria-label="Correct an address" on.close={on.close()}>
    <form
      edits={edit @draft}
      key={person.id}
      on.submit={
        await Server.people.correct_address(person.id, form)
        toasts.show("Their new invitation is on its way.", kind: :success)
        on.close()
      }
    >
      <h2>"Correct the address of {person.name}"</h2>
      <Field label="Their email" type="email" value={edit @draft} required autocomplete="off"/>
      <p class="muted">
        "They keep their account and their appeals. A new invitation goes to this address, and earlier links stop working."
      </p>
      <footer>
        <button type="button" on.click={on.close()}>"Cancel"</button>
        <button class="primary">"Save and invite"</button>
      </footer>
    </form>
  </dialog.Dialog>
}
