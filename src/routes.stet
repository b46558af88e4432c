// The server's routes.
import server/backend
import server/http
import server/jobs
import ./account
import ./account_mail
import ./autopilot
import ./breaks
import ./games
import ./home
import ./lobby
import ./reset
import ./state { database }
import ./turns

pub fn config() -> http.Config { http.Config {} }

// A file's add_routes serves its queries and mutations.
pub fn add(edit router: backend.Router) {
  account.add_routes(edit router)
  breaks.add_routes(edit router)
  games.add_routes(edit router)
  home.add_routes(edit router)
  lobby.add_routes(edit router)
  reset.add_routes(edit router)
  turns.add_routes(edit router)
  backend.add_sign_out(edit router, database)
  router.background(() => {
    jobs.when_due(database, db => db.games.times(it => it.turn_due), autopilot.play_due_turn)
  })

  router.background(() => account_mail.send_codes(database))
  router.background(() => account_mail.send_links(database))
}

// Says who sent each request.
pub fn identify(request: backend.Credentials) -> backend.Identity {
  backend.identify(request, database.members())
}
