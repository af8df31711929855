// The dialog in which a coordinator invites someone by email.
import icons { Icon }
import widgets/toasts
import ../../src/people
import ../../src/roles { Role }
import ./layout { DialogButton, Field }

pub view InviteButton(is_admin: Bool) {
  var is_open = false

  <DialogButton class="primary" heading="Invite a person" is_open={edit @is_open}>
    view label() { <Icon name={icons.mail}/>"Invite someone" }
    <InviteForm is_admin={is_admin} on.close={@is_open = false}/>
  </DialogButton>
}

view InviteForm(is_admin: Bool, on.close) {
  <form
    on.submit={
      await Server.people.invite(form)
      toasts.show("The invitation is on its way.", kind: :success)
      on.close()
    }
  >
    <Field label="Their name" name="name" required autocomplete="off"/>
    <Field label="Their email" name="email" type="email" required autocomplete="off"/>
    <label>
      "Their role"
      <select name="role">
        for role in Role.all if is_admin or role is :member key role {
          <option value={role}>{role.name}</option>
        }
      </select>
    </label>
    if is_admin {
      <p class="muted">"An admin can demote or disable any other admin, including you."</p>
    }
    <footer>
      <button type="button" on.click={on.close()}>"Cancel"</button>
      <button class="primary">"Invite"</button>
    </footer>
  </form>
}
