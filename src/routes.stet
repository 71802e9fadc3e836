// The server's routes.
import server/backend
import server/http
import ./account
import ./account_admin
import ./account_mail
import ./announcements
import ./chart
import ./conversations
import ./drafts
import ./employees
import ./excuses
import ./manager_mail
import ./plan
import ./reset
import ./sample
import ./sending
import ./state { database }

// This logs no parameters, since an id in the log would say whose move a call is about.
pub fn config() -> http.Config { http.Config {} }

// A file's add_routes serves its queries and mutations.
pub fn add(edit router: backend.Router) {
  account.add_routes(edit router)
  account_admin.add_routes(edit router)
  announcements.add_routes(edit router)
  chart.add_routes(edit router)
  conversations.add_routes(edit router)
  drafts.add_routes(edit router)
  employees.add_routes(edit router)
  excuses.add_routes(edit router)
  plan.add_routes(edit router)
  reset.add_routes(edit router)
  sample.add_routes(edit router)
  sending.add_routes(edit router)
  backend.add_sign_out(edit router, database)
  router.background(() => account_mail.send_codes(database))
  router.background(() => account_mail.send_links(database))
  router.background(() => manager_mail.send_queued())
}

// Says who sent each request.
pub fn identify(request: backend.Credentials) -> backend.Identity {
  backend.identify(request, database.members())
}
