// The page. Each screen is a view with an address, in one of the files that's imported here.
import calls { CallError }
import router
import site
import ../../src/account
import ./layout { Layout, Lobby, Shell }
import ./absence_screen
import ./absences_screen
import ./account_screen
import ./case_screen
import ./cases_screen
import ./changes_screen
import ./duties_screen
import ./exceptions_screen
import ./form_history_screen
import ./forms_screen
import ./my_form_screen
import ./pairs_screen
import ./people_screen
import ./reset_screens
import ./sign_in { SignInForm }

// Staff share computers, and a draft of a form has its answers in plain text.
const config = site.Config { erase_unsent_at_sign_out: true }

view Home() at "/" in Shell {
  live me = await Server.account.me()

  task go_on {
    router.replace(if @me.is_auditor { "/cases" } else { "/my-form" })
  }

  <main></main>
}

// This takes a screen's place if there's no such address, or if a query that the screen awaits is
// refused.
view ErrorPage(error: CallError) at else in Layout {
  <Lobby>
    // If a session has just ended, the layout is already offering a sign-in.
    if error.kind is :signed_out and not Server.session_ended {
      <SignInForm/>
    } else {
      <h1>
        if error.kind is :forbidden { "This page is only for auditors." } else { {error.message} }
      </h1>
      <a href="/">"Go to the first page"</a>
    }
  </Lobby>
}
