// The frame around the screens that need an account.
import avatar { Avatar }
import icons { Icon }
import router
import ../../src/account
import ./layout { Layout }

pub view Shell(children: view()) in Layout {
  live name = await Server.account.my_name()
  live is_coordinator = await Server.account.is_coordinator()

  // Shows what other people have done meanwhile.
  task live { await Server.follow_changes() }

  <div class="shell side">
    <header>
      <a class="brand" href="/"><Icon name={icons.flame}/>"Who Can Still Teach This"</a>
      <nav>
        <NavLink href="/" section="subjects"><Icon name={icons.library_big}/>"Subjects"</NavLink>
        <NavLink href="/learn" section="learn"><Icon name={icons.sprout}/>"Learn"</NavLink>
        <NavLink href="/teach" section="teach"><Icon name={icons.speech}/>"Teach"</NavLink>
        if @is_coordinator {
          <NavLink href="/suggestions" section="suggestions">
            <Icon name={icons.sparkles}/>"Suggestions"
          </NavLink>
          <NavLink href="/pairings" section="pairings">
            <Icon name={icons.handshake}/>"Pairings"
          </NavLink>
          <NavLink href="/languages" section="languages">
            <Icon name={icons.languages}/>
            "Languages"
          </NavLink>
          <NavLink href="/people" section="people"><Icon name={icons.users}/>"People"</NavLink>
        }
      </nav>
      <div class="row me">
        <a href="/account" aria-label="Your account">
          <Avatar name={@name}/>
          <span class="wide-only">{@name}</span>
        </a>
        // This waits for unfinished saves itself, and holds even if the tab is closed meanwhile.
        <button class="ghost small" on.click={Server.sign_out("/")}>"Sign out"</button>
      </div>
    </header>
    <main class="flow">children()</main>
  </div>
}

// It's marked as current while the address begins with `section`.
view NavLink(section: Str, children: view(), ...a) {
  live is_current = (router.segments().first() else "subjects") == section

  <a aria-current={if @is_current { "page" }} ...>
    children()
  </a>
}
