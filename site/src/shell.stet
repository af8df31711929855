// The frame around the screens that need an account.
import avatar { Avatar }
import icons { Icon }
import router
import ../../src/account
import ../../src/attention { Attention }
import ./layout { Layout }

pub view Shell(children: view()) in Layout {
  live name = await Server.account.my_name()
  live is_coordinator = await Server.account.is_coordinator()
  live waiting = await Server.attention.own()

  // Shows what other people have done meanwhile.
  task live { await Server.follow_changes() }

  <div class="shell side">
    <header>
      <a class="brand" href="/"><Icon name={icons.flame}/>"Who Can Still Teach This"</a>
      <Navigation is_coordinator={@is_coordinator} waiting={@waiting}/>
      <div class="row me">
        <a href="/account" aria-label="Your account">
          <Avatar name={@name}/>
          <span class="wide-only">{@name}</span>
        </a>
        // This waits for unfinished saves itself, and holds even if the tab is closed meanwhile.
        <button class="ghost small" on.click={Server.sign_out("/")}>"Sign out"</button>
      </div>
    </header>
    <main class="flow">children()</main>
  </div>
}

view Navigation(is_coordinator: Bool, waiting: Attention) {
  <nav class.two-rows={is_coordinator}>
    <NavLink href="/" label="Subjects"><Icon name={icons.library_big}/></NavLink>
    <NavLink href="/learn" label="Learn"><Icon name={icons.sprout}/></NavLink>
    <NavLink href="/teach" label="Teach" count={waiting.requests}>
      <Icon name={icons.speech}/>
    </NavLink>
    if is_coordinator {
      <NavLink href="/suggestions" label="Suggestions" count={waiting.suggestions}>
        <Icon name={icons.sparkles}/>
      </NavLink>
      <NavLink href="/follow-up" label="Follow up" count={waiting.follow_ups}>
        <Icon name={icons.bell}/>
      </NavLink>
      <NavLink href="/pairings" label="Pairings"><Icon name={icons.handshake}/></NavLink>
      <NavLink href="/languages" label="Languages" count={waiting.fluency_claims}>
        <Icon name={icons.languages}/>
      </NavLink>
      <NavLink href="/people" label="People"><Icon name={icons.users}/></NavLink>
    }
  </nav>
}

// Each section's addresses begin with its label. `count` is how many things are waiting there.
view NavLink(label: Str, count: Int = 0, children: view(), ...a) {
  live is_current =
    (router.segments().first() else "subjects") == label.lower_ascii().replace(" ", "-")

  <a aria-current={if @is_current { "page" }} ...>
    children()
    <span>{label}</span>
    if count > 0 { <span class="count">{count}</span> }
  </a>
}
