// The page. Each screen is a view with an address, in one of the files that's imported here.
import calls { CallError }
import router
import site
import ../../src/account
import ./layout { Layout, Shell }
import ./account_screen
import ./firing_screen
import ./kiln_screen
import ./opening_screen
import ./people_screen
import ./reset_screens
import ./roster_screen
import ./settings_screen
import ./shelf_screen
import ./today_screen
import ./welcome { Welcome }

const config = site.Config {}

view Home() at "/" in Shell {
  live me = await Server.account.me()

  task go_to_first_screen {
    router.replace(if @me.is_staff { "/today" } else { "/shelf" })
  }
}

// This takes a screen's place if there's no such address, or if a query that the screen awaits is
// refused.
view ErrorPage(error: CallError) at else in Layout {
  // If a session has just ended, the layout is already offering a sign-in.
  if error.kind is :signed_out and not Server.session_ended {
    <Welcome/>
  } else {
    <main class="flow narrow">
      <h1>{error.message}</h1>
      <a href="/">"Back to the studio"</a>
    </main>
  }
}
