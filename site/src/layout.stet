// What the screens share.
import avatar { Avatar }
import icons { Icon }
import router
import widgets/dialog
import widgets/menus
import widgets/toasts
import widgets/tooltips
import ../../src/account
import ../../src/conversations
import ./sign_in { SignInAgain }

// Goes around every screen, including the sign-in form.
pub view Layout(children: view()) {
  <title>"Waves"</title>
  if Server.session_ended { <SignInAgain/> }

  // An invisible screen keeps its typing and its scroll position.
  <div class.signed-out={Server.session_ended}>
    children()
    <dialog.ConfirmDialog/>
    <toasts.ToastList/>
    <tooltips.Tooltips/>
  </div>

  // The last title wins, and the screen's may be private.
  if Server.session_ended { <title>"Sign in again"</title> }
}

// Goes around the screens that a visitor may use.
pub view Lobby(children: view()) in Layout { <main class="flow narrow">children()</main> }

// Goes around the screens that need an account.
pub view Shell(children: view()) in Layout {
  live me = await Server.account.me()

  task live { await Server.follow_changes() }

  <div class="shell">
    <header>
      <a class="brand" href="/"><Icon name={icons.waves}/>"Waves"</a>
      <nav>
        <a href="/" aria-current={current("")}><Icon name={icons.network}/>"Chart"</a>
        <a href="/announced" aria-current={current("announced")}>
          <Icon name={icons.megaphone}/>"Announced"
        </a>
        if @me.employee is not none { <ConversationsLink/> }
        if @me.is_planner {
          <a href="/plan" aria-current={current("plan")}><Icon name={icons.list_ordered}/>"Plan"</a>
          <a href="/people" aria-current={current("people")}>
            <Icon name={icons.key_round}/>"Accounts"
          </a>
        }
      </nav>
      <div class="row account"><AccountMenu name={@me.name}/></div>
    </header>
    children()
  </div>
}

fn current(section: Str) -> Literal? {
  if (router.segments().first() else "") == section { "page" } else { none }
}

view ConversationsLink() {
  live mine = Server.conversations.mine()
  live count = @mine?.size else 0

  <a href="/conversations" aria-current={current("conversations")}>
    <Icon name={icons.messages_square}/>
    <span>
      "Conversations" if @count > 0 { " " <span class="badge primary">"{@count}"</span> }
    </span>
  </a>
}

view AccountMenu(name: Str) {
  <menus.Menu aria-label="Your menu" class="ghost">
    view label() {
      <Avatar name={name}/> <span class="wide-only">{name}</span>
    }
    <menus.MenuLink href="/account">"Your account"</menus.MenuLink>
    <menus.MenuItem on.click={Server.sign_out("/")}>"Sign out"</menus.MenuItem>
  </menus.Menu>
}

// An input and its label. If what's typed is refused, Stet puts the reason after the label, inside
// the div.
pub view Field(label: Str, hint: Str = "", ...input) {
  <div>
    <label>{label} <input .../></label>
    if not hint.is_empty() { <small class="muted">{hint}</small> }
  </div>
}
