// What the screens share.
import avatar { Avatar }
import icons { Icon }
import router
import widgets/dialog
import widgets/toasts
import ../../src/account
import ./sign_in { SignInAgain }

// Goes around every screen.
pub view Layout(children: view()) {
  <title>"Last Pots"</title>
  if Server.session_ended { <SignInAgain/> }

  // An invisible screen keeps its typing and its scroll position.
  <div class.signed-out={Server.session_ended}>children()</div>
  <dialog.ConfirmDialog/>
  <toasts.ToastList/>

  // The last title wins, and the screen's may be private.
  if Server.session_ended { <title>"Sign in again"</title> }
}

// Goes around the screens that a visitor can open.
pub view Plain(children: view()) in Layout { <main class="flow narrow">children()</main> }

// Goes around the screens that need an account.
pub view Shell(children: view()) in Layout {
  live me = await Server.account.me()

  task live { await Server.follow_changes() }

  <div class="shell">
    <header>
      <a class="brand" href="/"><Icon name={icons.amphora}/>"Last Pots"</a>
      <nav aria-label="Main">
        if @me.is_staff {
          <NavLink section="today" icon={icons.sun} label="Today"/>
          <NavLink section="kiln" icon={icons.flame} label="Kiln"/>
          <NavLink section="shelves" icon={icons.library} label="Shelves"/>
          <NavLink section="people" icon={icons.users} label="People"/>
        } else {
          <NavLink section="shelf" icon={icons.coffee} label="My shelf"/>
          <NavLink section="kiln" icon={icons.flame} label="Kiln"/>
        }
        <NavLink section="opening" icon={icons.door_open} label="Opening"/>
        if @me.is_admin {
          <NavLink section="settings" icon={icons.settings} label="Settings"/>
        }
      </nav>
      <div class="row">
        <a class="account-link" href="/account" aria-label="Your account">
          <Avatar name={@me.name}/>
          <span class="wide-only">{@me.name}</span>
        </a>
        <button class="ghost small" on.click={Server.sign_out("/")}>"Sign out"</button>
      </div>
    </header>
    <main class="flow">children()</main>
  </div>
}

view NavLink(section: Str, icon: icons.Drawing, label: Str) {
  <a href="/{section}" aria-current={if router.segments().first() == section { "page" }}>
    <Icon name={icon}/>
    {label}
  </a>
}

// An input and its label. If what's typed is refused, Stet puts the reason after the label, inside
// the div.
pub view Field(label: Str, ...input) {<div><label>{label} <input .../></label></div>}

// A dialog with a heading, for a form.
pub view FormDialog(title: Str, on.close, children: view()) {
  <dialog.Dialog class="form-dialog" aria-label={title} on.close={on.close()}>
    <h2>{title}</h2>
    children()
  </dialog.Dialog>
}

// The buttons at the end of a dialog's form.
pub view FormButtons(accept: Str, on.close) {
  <footer>
    <button class="primary">{accept}</button>
    <button type="button" class="ghost" on.click={on.close()}>"Never mind"</button>
  </footer>
}
