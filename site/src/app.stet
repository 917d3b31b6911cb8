// The page. Each screen is a view with an address. To add one, write it in a file of its own and
// import that file here.
import calls { CallError }
import site
import widgets/dialog
import ../../src/answers
import ./layout { Layout }
import ./account_screen
import ./answer_form { confirm_sale }
import ./board_screen
import ./offer_screen
import ./offers_screen
import ./people_screen
import ./planner_screen
import ./reset_screens
import ./roofs_screen
import ./welcome { Welcome }

// A sale can't be undone, so no button makes one without asking, or sends other slates than those
// that it asked about.
claim before Server.answers.accept(_, _, _) { dialog.confirm returned true }
claim before Server.answers.accept(_, asked, _) { confirm_sale(_, asked) returned true }

const config = site.Config {}

// This takes a screen's place if there's no such address, or if a query that the screen awaits is
// refused.
view ErrorPage(error: CallError) at else in Layout {
  // If a session has just ended, the layout is already offering a sign-in.
  if error.kind is :signed_out and not Server.session_ended {
    <Welcome/>
  } else {
    <main class="flow narrow">
      <h1>{error.message}</h1>
      <a href="/">"Go to the board"</a>
    </main>
  }
}
