// The page. Each screen is a view with an address. To add one, write it in a file of its own and
// import that file here.
import calls { CallError }
import site
import widgets/combobox
import ./layout { Layout, Lobby }
import ./account_screen
import ./board_screen
import ./dives_screen
import ./left_screen
import ./party_picker { PartyPicker }
import ./party_screen
import ./people_screen
import ./reset_screens
import ./sign_in { SignInForm }
import ./timetable_screen

// What a button says was seen comes from `calls.deciding_on`, which notices a colleague's change.
claim never uses calls.Seen.of

// A bare MultiSelect lets its form be sent without the text that's left in it.
claim never uses combobox.MultiSelect except [PartyPicker]

// The page's settings, which an ordinary app leaves as they are.
const config = site.Config {}

// This takes a screen's place if there's no such address, or if a query that the screen awaits is
// refused.
view ErrorPage(error: CallError) at else in Layout {
  // If a session has just ended, the layout is already offering a sign-in.
  if error.kind is :signed_out and not Server.session_ended {
    <Lobby><SignInForm/></Lobby>
  } else {
    <div class="stack error-page">
      <h1>{error.message}</h1>
      <a href="/">"Go to the departures"</a>
    </div>
  }
}
