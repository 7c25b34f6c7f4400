// What the screens share.
import avatar { Avatar }
import icons { Icon }
import router
import widgets/dialog
import widgets/toasts
import ../../share/prices { Pair }
import ../../src/account
import ./price_views { PairView }
import ./sign_in { SignInAgain }

// Goes around every screen.
pub view Layout(children: view()) {
  <title>"Shelf First"</title>
  if Server.session_ended { <SignInAgain/> }

  // An invisible screen keeps its typing and its scroll position.
  <div class.signed-out={Server.session_ended}>children()</div>

  // The last title wins, and the screen's may be private.
  if Server.session_ended { <title>"Sign in again"</title> }
}

// Goes around the screens that a visitor can open.
pub view VisitorLayout(children: view()) in Layout { <Entrance>children()</Entrance> }

pub view Entrance(children: view()) {
  <main class="entrance">
    <div class="pitch">
      <p class="name"><Icon name={icons.tags}/>"Shelf First or Register First"</p>
      <p>"Change prices in the safe order, so nobody pays more than the label says."</p>
      <dl>
        <dt>"Going up? Shelf first."</dt>
        <dd><PairView pair={Pair { label: 3.49, register: 2.99 }}/></dd>
        <dt>"Coming down? Register first."</dt>
        <dd><PairView pair={Pair { label: 2.99, register: 2.49 }}/></dd>
      </dl>
    </div>
    <div class="stack">children()</div>
  </main>
}

// Goes around the screens that need an account.
pub view Shell(children: view()) in Layout {
  live me = await Server.account.me()

  task live { await Server.follow_changes() }

  <div class="shell">
    <header>
      <a class="brand" href="/"><Icon name={icons.tags}/>"Shelf First"</a>
      if @me.role is not :worker {
        <nav>
          <a href="/" aria-current={current("")}><Icon name={icons.gauge}/>"Overview"</a>
          <a href="/products" aria-current={current("products")}>
            <Icon name={icons.tag}/>"Products"
          </a>
          <a href="/stores" aria-current={current("stores")}><Icon name={icons.store}/>"Stores"</a>
          <a href="/people" aria-current={current("people")}><Icon name={icons.users}/>"People"</a>
        </nav>
      }
      <div class="row">
        <a class="me" href="/account" aria-label="Your account">
          <Avatar name={@me.name}/>
          <span class="wide-only">{@me.name}</span>
        </a>
        <button class="ghost small" on.click={Server.sign_out("/")}>"Sign out"</button>
      </div>
    </header>
    <main class="flow">children()</main>
  </div>
  <dialog.ConfirmDialog/>
  <toasts.ToastList class.over-heading={router.segments() is ["stores", _, "rounds", _]}/>
}

fn current(section: Str) -> Literal? {
  if (router.segments().first() else "") == section { "page" } else { none }
}

// An input and its label. If what's typed is refused, Stet puts the reason after the label, inside
// the div.
pub view Field(label: Str, ...input) {<div><label>{label} <input .../></label></div>}

pub view PriceField(label: Str, ...input) {
  var has_letter = false

  <div>
    <label>
      {label}
      <input
        name="price"
        inputmode="decimal"
        required
        autocomplete="off"
        form-problem={if @has_letter { "Write the price in digits, with no letters." }}
        on.input={@has_letter = prices.has_letter(value)}
        ...
      />
    </label>
  </div>
}

// The end of a form that's in a dialog.
pub view FormButtons(accept: Str, on.cancel) {
  <footer>
    <button class="primary">{accept}</button>
    <button type="button" on.click={on.cancel()}>"Cancel"</button>
  </footer>
}
