// What the screens share.
import avatar { Avatar }
import drafts
import icons { Icon }
import router
import widgets/dialog
import widgets/toasts
import ../../src/account
import ../../src/outcomes
import ../../src/situations
import ./sign_in { SignInAgain }

// Goes around every screen.
pub view Layout(children: view()) {
  <title>"Where the Questions Misled"</title>
  if Server.session_ended { <SignInAgain/> }

  // An invisible screen keeps its typing and its scroll position.
  <div class.signed-out={Server.session_ended}>children()</div>

  // The last title wins, and the screen's may be private.
  if Server.session_ended { <title>"Sign in again"</title> }
}

// Goes around the screens that need an account.
pub view Shell(children: view()) in Layout {
  live me = await Server.account.me()

  task live { await Server.follow_changes() }

  <div class="shell">
    <header>
      <a class="brand" href="/" aria-label="Where the Questions Misled">
        <Icon name={icons.signpost}/><span>"Where the Questions Misled"</span>
      </a>
      <nav>
        <NavLink section="" label="Guide" icon={icons.compass}/>
        <MyPathsLink/>
        if @me.duties.has(:advise) { <ReviewLink/> }
        if @me.duties.has(:see_ranking) {
          <NavLink section="ranking" label="Ranking" icon={icons.list_ordered}/>
          <NavLink section="trials" label="Trials" icon={icons.flask_conical}/>
        }
        if @me.duties.has(:edit_guide) {
          <NavLink section="editor" label="Editor" icon={icons.pencil_line}/>
        }
        if @me.duties.has(:manage_people) {
          <NavLink section="people" label="People" icon={icons.users}/>
        }
      </nav>
      <div class="row">
        <a class="profile" href="/account" aria-label="Your account">
          <Avatar name={@me.name}/>
          <span class="wide-only">{@me.name} <small>{@me.role.name}</small></span>
        </a>
        <button
          class="ghost icon"
          aria-label="Sign out"
          title="Sign out"
          on.click={Server.sign_out("/")}
        >
          <Icon name={icons.log_out}/>
        </button>
      </div>
    </header>
    <main class="flow">
      children()
      <drafts.UnsavedDrafts/>
    </main>
  </div>
  <dialog.ConfirmDialog/>
  <toasts.ToastList/>
}

// Goes around the screens that a visitor may open.
pub view Porch(children: view()) in Layout { <main class="flow narrow">children()</main> }

view MyPathsLink() {
  live awaited = Server.situations.awaited_count()

  <NavLink section="my-paths" label={with_count("My paths", @awaited)} icon={icons.route}/>
}

view ReviewLink() {
  live waiting = Server.outcomes.waiting_count()

  <NavLink section="review" label={with_count("Review", @waiting)} icon={icons.clipboard_check}/>
}

fn with_count(label: Str, waiting: Int?) -> Text {
  if waiting is some(count) and count > 0 { "{label} ({count})" } else { label }
}

view NavLink(section: Str, label: Str, icon: icons.Drawing) {
  live is_current = (router.segments().first() else "") == section

  <a href={address_of(section)} aria-current={if @is_current { "page" }}>
    <Icon name={icon}/>{label}
  </a>
}

fn address_of(section: Str) -> Href {
  if section.is_empty() { "/" } else { "/{section}" }
}

// An input and its label. If what's typed is refused, Stet puts the reason after the label, inside
// the div.
pub view Field(label: Str, ...input) {<div><label>{label} <input .../></label></div>}
