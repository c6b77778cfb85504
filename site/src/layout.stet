// What the screens share.
import avatar { Avatar }
import icons { Icon }
import router
import widgets/dialog
import widgets/menus
import widgets/toasts
import ../../src/account { Profile }
import ./sign_in { SignInAgain }

// Goes around every screen.
pub view Layout(children: view()) {
  <title>"Records Desk"</title>
  if Server.session_ended { <SignInAgain/> }

  // This is ahead of the screen, so that style.css can keep it off a clerk's printout.
  <dialog.ConfirmDialog/>

  // An invisible screen keeps its typing and its scroll position.
  <div class.signed-out={Server.session_ended}>children()</div>
  <toasts.ToastList/>

  // The last title wins, and the screen's may be private.
  if Server.session_ended { <title>"Sign in again"</title> }
}

// The bar along the top, with the links that this person can use.
pub view Shell(children: view()) in Layout {
  live profile = await Server.account.profile()

  <div class="shell">
    <header>
      <a class="brand" href="/"><Icon name={icons.landmark}/>"Records Desk"</a>
      <Links is_clerk={@profile?.role is some(:clerk | :admin)}/>
      <div class="row">
        if @profile is some(profile) {
          <AccountMenu profile={profile}/>
        } else {
          <a class="button" href="/sign-in">"Sign in or join"</a>
        }
      </div>
    </header>
    <main class="flow">children()</main>
  </div>
}

view Links(is_clerk: Bool) {
  <nav>
    if is_clerk {
      <Link section="desk"><Icon name={icons.inbox}/>"Requests"</Link>
      <Link section="catalog"><Icon name={icons.archive}/>"Catalog"</Link>
      <Link section="takings"><Icon name={icons.banknote}/>"Takings"</Link>
    } else {
      <Link section="requests"><Icon name={icons.file_text}/>"My requests"</Link>
    }
    <Link section=""><Icon name={icons.library}/>"Released"</Link>
    <Link section="fees"><Icon name={icons.receipt}/>"Fees"</Link>
  </nav>
}

view Link(section: Str, children: view()) {
  live is_current = (router.segments().first() else "") == section
  live address: Href = if section.is_empty() { "/" } else { "/{section}" }

  <a href={@address} aria-current={if @is_current { "page" }}>
    children()
  </a>
}

view AccountMenu(profile: Profile) {
  // While someone is signed in, their screens follow what other people do.
  task live { await Server.follow_changes() }

  <menus.Menu class="ghost" aria-label="Account menu">
    view label() {
      <Avatar name={profile.name}/>
      <span class="wide-only account-name">{profile.name}</span>
    }
    <menus.MenuLink href="/account">"Your account"</menus.MenuLink>
    if profile.role is not :resident {
      <menus.MenuLink href="/requests">"Your own requests"</menus.MenuLink>
      <menus.MenuLink href="/people">"People"</menus.MenuLink>
    }
    <menus.MenuItem on.click={Server.sign_out("/")}>"Sign out"</menus.MenuItem>
  </menus.Menu>
}

// An input and its label. If what's typed is refused, Stet puts the reason after the label, inside
// the div.
pub view Field(label: Str, ...input) {<div><label>{label} <input .../></label></div>}
