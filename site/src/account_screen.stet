// A user's own account.
import editing { Draft }
import widgets/toasts
import ../../src/account
import ../../src/profiles { Details }
import ./layout { Field, Heading, LongField }
import ./shell { Shell }

view AccountScreen() at "/account" in Shell {
  live details = await Server.profiles.own()

  <Heading
    title="Your account"
    about="Help a coordinator choose well for you, and your partners reach you."
  />
  <div class="columns account">
    <ProfileForm details={@details}/>
    <PasswordForm/>
  </div>
}

view ProfileForm(details: Details) {
  var draft = Draft.of(details)

  <form
    class="card wide"
    edits={edit @draft}
    key={1}
    on.submit={
      await Server.profiles.update(form)
      toasts.show("Your profile is saved.", kind: :success)
    }
  >
    <h2>"Profile"</h2>
    <Field label="Name" value={edit @draft.name} required autocomplete="name"/>
    <LongField
      label="About you"
      hint="Where you live, your ties to the language and when you're free. Coordinators see this. So does anyone you're paired with, from the introduction until it's declined or taken back, the lessons end early, or one of you stops keeping in touch."
      value={edit @draft.about}
      dir="auto"
    />
    <LongField
      label="How to reach you"
      hint="Coordinators see this. The other person in a pairing sees it only once the speaker has accepted."
      value={edit @draft.contact}
    />
    <button class="primary">"Save profile"</button>
  </form>
}

view PasswordForm() {
  var is_changed = false

  <form
    class="card"
    on.submit={
      @is_changed = false
      await Server.account.change_password(form)
      form.reset()
      @is_changed = true
    }
  >
    <h2>"Password"</h2>
    <Field
      label="Current password"
      name="old_password"
      type="password"
      required
      autocomplete="current-password"
    />
    <Field
      label="New password"
      name="new_password"
      type="password"
      required
      autocomplete="new-password"
    />
    <button>"Change password"</button>
    <p role="status">
      if @is_changed { "Your password has been changed." }
    </p>
  </form>
}
