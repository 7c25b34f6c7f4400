// The page. Each screen is a view with an address. To add one, write it in a file of its own and
// import that file here.
import calls { CallError }
import site
import widgets/dialog
import ../../src/checklist
import ../../src/rounds
import ../../src/stocking
import ./layout { Entrance, Layout }
import ./account_screen
import ./download_button
import ./finish_bar
import ./harms { harms_shoppers }
import ./home_screen
import ./line_card
import ./mark_button
import ./people_screen
import ./price_list_screen
import ./product_screen
import ./products_screen
import ./reset_screens
import ./round_screen
import ./shelf_screen
import ./sign_in { SignInForm }
import ./store_screens
import ./stores_screen

// A checklist's step never records an overcharge that's new or bigger without a warning.
claim before line_card.record_step(_, line, place) {
  not harms_shoppers(line.pair, place, line.latest.price) or dialog.confirm returned true
}

// The other ways to confirm one price ask what has already been done, so they have nothing to warn
// of.
claim never uses checklist.confirm except [line_card.record, shelf_screen.CorrectionDialog]
claim never uses line_card.record except [line_card.record_step, line_card.ReplacedPrice]

// The server warns about a round, and this is the view that shows what it says.
claim never uses rounds.finish except [finish_bar.FinishBar]

// A file leaves only by the function whose claim says that any overcharge in it was agreed to.
claim never uses Files.download except [download_button.download]

// A product is marked as not stocked only once the worker has said yes.
claim before mark_button.save_mark(_, _) { dialog.confirm returned true }
claim never uses stocking.mark except [mark_button.save_mark]

// The page's settings, which an ordinary app leaves as they are.
const config = site.Config {}

// This takes a screen's place if there's no such address, or if a query that the screen awaits is
// refused.
view ErrorPage(error: CallError) at else in Layout {
  // If a session has just ended, the layout is already offering a sign-in.
  if error.kind is :signed_out and not Server.session_ended {
    <Entrance><SignInForm/></Entrance>
  } else {
    <div class="empty">
      <h1>{error.message}</h1>
      <a href="/">"Back to the start"</a>
    </div>
  }
}
