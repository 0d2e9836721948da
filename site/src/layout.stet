// What the screens share.
import avatar { Avatar }
import drafts
import icons { Icon }
import router
import widgets/dialog
import widgets/toasts
import ../../src/account
import ../../src/register
import ./labels { CrewBadge }
import ./sign_in { SignInAgain }

// Goes around every screen, including the sign-in form.
pub view Layout(children: view()) {
  <title>"Clearing the Pass"</title>
  if Server.session_ended { <SignInAgain/> }

  // An invisible screen keeps its typing and its scroll position.
  <div class.signed-out={Server.session_ended}>children()</div>
  <toasts.ToastList/>
  <dialog.ConfirmDialog/>

  // The last title wins, and the screen's may be private.
  if Server.session_ended { <title>"Sign in again"</title> }
}

// Goes around the screens for people who aren't signed in.
pub view Lobby(children: view()) in Layout { <main class="flow narrow">children()</main> }

// Goes around the screens that need an account.
pub view Shell(children: view()) in Layout {
  live me = await Server.account.me()

  task live { await Server.follow_changes() }

  <div class="shell">
    <header>
      <a class="brand" href="/" aria-label="Clearing the Pass">
        <Icon name={icons.mountain_snow}/><span>"Clearing the Pass"</span>
      </a>
      <nav>
        <NavLink section="" icon={icons.mountain}>"Pass"</NavLink>
        if @me.is_engineer {
          <NavLink section="review" icon={icons.stamp}>
            "Review"
            <WaitingCount/>
          </NavLink>
        }
        <NavLink section="sheets" icon={icons.clipboard_list}>"Sheets"</NavLink>
        <NavLink section="blockages" icon={icons.cloud_snow}>"Blockages"</NavLink>
        <NavLink section="credit" icon={icons.ruler}>"Credit"</NavLink>
        <NavLink section="statements" icon={icons.receipt_text}>"Statements"</NavLink>
        if @me.is_engineer {
          <NavLink section="people" icon={icons.users}>"People"</NavLink>
        }
      </nav>
      <div class="row">
        <a class="row account-link" href="/account" aria-label="Your account">
          <Avatar name={@me.name}/>
          <span class="wide-only">{@me.name}</span>
        </a>
        if @me.crew is some(crew) { <CrewBadge crew={crew} class="wide-only"/> }
        <button class="ghost small" on.click={Server.sign_out("/")}>"Sign out"</button>
      </div>
    </header>
    <main class="flow">
      children()
      <drafts.UnsavedDrafts/>
    </main>
  </div>
}

view WaitingCount() {
  live found = Server.register.to_do()

  if @found is some(waiting) and not waiting.is_empty() {
    <span class="count">"{waiting.size}"</span>
  }
}

view NavLink(section: Str, icon: icons.Drawing, children: view()) {
  // A hole in an address can't be empty.
  <a href={if section == "" { "/" } else { "/{section}" }} aria-current={if (router.segments().first() else "") == section { "page" }}>
    <Icon name={icon}/>
    children()
  </a>
}

// An input and its label. If what's typed is refused, Stet puts the reason after the label, inside
// the div.
pub view Field(label: Str, ...input) {<div><label>{label} <input .../></label></div>}
