// What the screens share.
import avatar { Avatar }
import icons { Icon }
import router
import widgets/dialog
import widgets/menus
import widgets/toasts
import ../../src/account { Me }
import ../../src/shop
import ./sign_in { SignInAgain }

// Goes around every screen.
pub view Layout(children: view()) {
  <title>"Cake Order Calendar"</title>
  if Server.session_ended { <SignInAgain/> }

  // An invisible screen keeps its typing and its scroll position.
  <div class.signed-out={Server.session_ended}>children()</div>

  <dialog.ConfirmDialog/>
  <toasts.ToastList/>

  // The last title wins, and the screen's may be private.
  if Server.session_ended { <title>"Sign in again"</title> }
}

// Adds the bar with the links and the account's menu.
pub view Shell(children: view()) in Layout {
  live me = await Server.account.me()
  live bakery_name = await Server.shop.bakery_name()

  // Keeps each screen up to date with other people's changes.
  task live { await Server.follow_changes() }

  // Midnight changes what's shown though nothing is saved, and a kitchen's tablet stays on all
  // night.
  task follow_the_date {
    loop {
      await sleep(5m)
      Server.refresh()
    }
  }

  <title>{@bakery_name}</title>
  <div class="shell">
    <header>
      <a class="brand" href="/"><Icon name={icons.cake}/>{@bakery_name}</a>
      if @me?.is_baker == true { <BakerLinks/> } else if @me is not none { <CustomerLinks/> }
      <div class="row end">
        if @me is some(me) {
          <AccountMenu me={me}/>
        } else {
          <a class="button" href="/sign-in">"Sign in or join"</a>
        }
      </div>
    </header>
    children()
  </div>
}

view BakerLinks() {
  <nav>
    <NavLink href="/kitchen" label="Daily list"><Icon name={icons.chef_hat}/></NavLink>
    <NavLink href="/book" label="Orders"><Icon name={icons.book_open}/></NavLink>
    <NavLink href="/calendar" label="Hours"><Icon name={icons.calendar_days}/></NavLink>
    <NavLink href="/menu" label="Menu"><Icon name={icons.cake_slice}/></NavLink>
    <NavLink href="/" label="Shop"><Icon name={icons.store}/></NavLink>
  </nav>
}

view CustomerLinks() {
  <nav>
    <NavLink href="/" label="Cakes"><Icon name={icons.store}/></NavLink>
    <NavLink href="/orders" label="My orders"><Icon name={icons.receipt_text}/></NavLink>
  </nav>
}

view NavLink(href: Href, label: Str, children: view()) {
  live is_current = href.text() == "/{router.segments().first() else ""}"

  <a href={href} aria-current={if @is_current { "page" }}>
    children() {label}
  </a>
}

view AccountMenu(me: Me) {
  <menus.Menu class="ghost" aria-label="Account menu">
    view label() {
      <Avatar name={me.name}/>
      <span class="wide-only">{me.name}</span>
      <Icon name={icons.chevron_down}/>
    }
    if me.is_baker {
      <menus.MenuLink href="/settings">"Bakery settings"</menus.MenuLink>
      <menus.MenuLink href="/people">"People"</menus.MenuLink>
    }
    <menus.MenuLink href="/account">"Your account"</menus.MenuLink>
    <menus.MenuItem on.click={Server.sign_out("/")}>"Sign out"</menus.MenuItem>
  </menus.Menu>
}

// A narrow column with no bar, for signing in and choosing a password.
pub view Doorway(children: view()) in Layout {
  <main class="flow narrow doorway">
    <BackLink href="/">"See the cakes"</BackLink>
    children()
  </main>
}

pub view BackLink(children: view(), ...a) {
  <a class="back" ...><Icon name={icons.arrow_left}/>children()</a>
}

// An input and its label. If what's typed is refused, Stet puts the reason after the label, inside
// the div.
pub view Field(label: Str, hint: Str = "", ...input) {
  <div>
    <label>
      {label}
      <input aria-label={label} aria-description={if not hint.is_empty() { hint }} .../>
      if not hint.is_empty() { <small>{hint}</small> }
    </label>
  </div>
}

pub view FormButtons(label: Str, on.cancel) {
  <footer>
    <button type="button" on.click={on.cancel()}>"Cancel"</button>
    <button class="primary">{label}</button>
  </footer>
}
