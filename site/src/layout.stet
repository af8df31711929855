// What all the screens share, whether or not anyone is signed in.
import avatar { Avatar }
import icons { Icon }
import widgets/dialog
import widgets/toasts
import ../../src/account { Identity }
import ./sign_in { SignInAgain }

// Goes around every screen.
pub view Layout(children: view()) {
  <title>"Who Can Still Teach This"</title>
  if Server.session_ended { <SignInAgain/> }

  // An invisible screen keeps its typing and its scroll position.
  <div class.signed-out={Server.session_ended}>
    children()
    <dialog.ConfirmDialog/>
    <toasts.ToastList/>
  </div>

  // The last title wins, and the screen's may be private.
  if Server.session_ended { <title>"Sign in again"</title> }
}

pub view FrontLayout(children: view()) in Layout { <Front>children()</Front> }

// Goes around whatever a visitor can reach, and tells them what the app is for.
pub view Front(children: view()) {
  <div class="front">
    <aside>
      <Icon name={icons.flame}/>
      <h1>"Who can still teach this?"</h1>
      <p>
        "A language is lost one subject at a time: the names of the fishing grounds, the words for the loom. We pair learners with fluent speakers, starting with the subjects that the fewest people can still talk about."
      </p>
    </aside>
    <main class="stack">children()</main>
  </div>
}

// An input and its label. If what's typed is refused, Stet puts the reason after the label, inside
// the div.
pub view Field(label: Str, ...input) {<div><label>{label} <input .../></label></div>}

// The same for text of several lines.
pub view LongField(label: Str, hint: Str, ...textarea) {
  <div>
    <label>
      {label} <textarea rows="3" aria-label={label} ...></textarea> <small>{hint}</small>
    </label>
  </div>
}

// A button, and the dialog that it opens. The form inside closes that by clearing `is_open`. If the
// button stops being offered, an open dialog stays, with what's been typed in it.
pub view DialogButton(
  heading: Str,
  edit is_open: Bool,
  is_offered: Bool = true,
  label: view(),
  children: view(),
  ...button,
) {
  if is_offered { <button on.click={@is_open = true} ...>label()</button> }
  if @is_open {
    <dialog.Dialog aria-label={heading} on.close={@is_open = false}>
      <h2>{heading}</h2>
      children()
    </dialog.Dialog>
  }
}

// A screen's title, a sentence about it, and any buttons.
pub view Heading(title: Str, about: Str, children: view()) {
  <title>{title}</title>
  <header>
    <hgroup><h1 dir="auto">{title}</h1><p>{about}</p></hgroup>
    children()
  </header>
}

// Stands in for a list that has no rows, and says how to get some.
pub view Empty(title: Str, children: view()) {
  <div class="empty"><strong>{title}</strong><p>children()</p></div>
}

// A person's initials and name, with a line about them underneath. Only coordinators have `email`.
pub view Named(name: Str, email: Str = "", children: view()) {
  <div class="named">
    <Avatar name={name} aria-hidden="true"/>
    <div>
      <span class="who">
        <strong>{name}</strong>
        if not email.is_empty() { <span class="address">{email}</span> }
      </span>
      <small>children()</small>
    </div>
  </div>
}

// People in a sentence, each with their address.
pub view Names(people: List<Identity>, separator: Str = " and ") {
  for i, person in people key i {
    if i > 0 { {separator} }
    <bdi class="name">{person.name}</bdi> " (" <span class="address">{person.email}</span> ")"
  }
}
