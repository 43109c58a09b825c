// What the screens share.
import avatar { Avatar }
import icons { Icon }
import router
import widgets/dialog
import widgets/menus
import widgets/toasts
import ../../src/account { Profile }
import ./sign_in { SignInAgain }

// Goes around every screen.
pub view Layout(children: view()) {
  live profile = await Server.account.my_profile()

  // Neighbors' results appear as they come in.
  task live { await Server.follow_changes() }

  <title>"Signal Where You Need It"</title>
  if Server.session_ended { <SignInAgain/> }

  // An invisible screen keeps its typing and its scroll position.
  <div class="shell" class.signed-out={Server.session_ended}>
    <header>
      <a class="brand" href="/"><Icon name={icons.radio_tower}/>"Signal Where You Need It"</a>
      <nav>
        <NavLink href="/"><Icon name={icons.layout_grid}/>"Coverage"</NavLink>
        <NavLink href="/week"><Icon name={icons.calendar_clock}/>"My week"</NavLink>
        <NavLink href="/compare"><Icon name={icons.chart_bar}/>"Compare"</NavLink>
        if @profile?.is_moderator == true {
          <NavLink href="/town"><Icon name={icons.map_pin}/>"Town"</NavLink>
          <NavLink href="/reports"><Icon name={icons.clipboard_list}/>"Reports"</NavLink>
        }
      </nav>
      <div class="row">
        if @profile is some(profile) {
          <AccountMenu profile={profile}/>
        } else {
          <a class="button" href="/compare" aria-label="Sign in to your account">"Sign in"</a>
        }
      </div>
    </header>
    <main class="flow">children()</main>
    <dialog.ConfirmDialog/>
    <toasts.ToastList/>
  </div>

  // The last title wins, and the screen's may be private.
  if Server.session_ended { <title>"Sign in again"</title> }
}

view NavLink(href: Href, children: view()) {
  live is_current = "/{router.segments().first() else ""}" == "{href}"

  <a href={href} aria-current={if @is_current { "page" }}>
    children()
  </a>
}

view AccountMenu(profile: Profile) {
  <menus.Menu class="ghost" aria-label="Account menu">
    view label() {
      <Avatar name={profile.name}/>
      <span class="account-name">{profile.name}</span>
    }
    <menus.MenuLink href="/account">"Your account"</menus.MenuLink>
    if profile.is_moderator { <menus.MenuLink href="/people">"People"</menus.MenuLink> }
    <menus.MenuItem on.click={Server.sign_out("/")}>"Sign out"</menus.MenuItem>
  </menus.Menu>
}

// An input and its label. If what's typed is refused, Stet puts the reason after the label, inside
// the div.
pub view Field(label: Str, ...input) {<div><label>{label} <input .../></label></div>}
