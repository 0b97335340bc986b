// Books people and carts through a factory's clean areas. NOTES.md lists what must never happen.
import cores
import settings
import system
import server/auth
import server/config
import server/http
import server/saved_state
import ./booking_routes
import ./day_routes
import ./plant_routes
import ./roster_routes
import ./state { database, supervisor_role, viewer_role }

// Supervisors may do everything. Viewers, such as a screen by an airlock, may only read.
type Callers { supervisors: config.Tokens, viewers: config.Tokens }

fn Callers.from_settings() -> Callers {
  supervisors = config.tokens_from_env("SUPERVISOR_TOKENS")
  viewers = if settings.has("VIEWER_TOKENS") {
    config.tokens_from_env("VIEWER_TOKENS")
  } else {
    config.empty_tokens()
  }

  if viewers.overlaps(supervisors) {
    fail settings.invalid("VIEWER_TOKENS", "can't share a token with SUPERVISOR_TOKENS")
  }

  Callers { supervisors, viewers }
}

fn Callers.sign_in(self, request: http.SignInRequest) -> auth.SignIn<Text> {
  if auth.verify_token(request.bearer(), @supervisors) is some(proof) {
    return auth.by_proof(proof, supervisor_role)
  }

  auth.by_proof(auth.verify_token(request.bearer(), @viewers), viewer_role)
}

fn add_routes(edit router: http.Router<Text>) {
  // Planning can take seconds, and so can checking a change against a year of bookings.
  router.with(http.Options { cpu: 20s }, group => {
    plant_routes.add_routes(edit group)
    roster_routes.add_routes(edit group)
    booking_routes.add_routes(edit group)
    day_routes.add_routes(edit group)
  })

  router.health("/healthz", () => true)
}

fn main() {
  system.private_file_modes()  // so that this machine's other users can't read what it saves
  host = settings.host("HOST") else "127.0.0.1"
  port = settings.port("PORT") else 8080
  callers = Callers.from_settings()
  http_config = http.Config {
    max_body: 262_144,
    max_kept_response: system.no_limit,  // so that a retry gets even the largest booking's reply
    staff_role: supervisor_role,
  }

  // Check the settings first, since opening the data may upgrade it, and that can't be undone.
  http_config.validate(host)
  with saved_state.Store = database.open() {
    cores.each(config.core_count(port), _ => {
      http.serve(
        host,
        port,
        http_config,
        request => callers.sign_in(request),
        http.coded_errors,
        add_routes,
        store: database.upkeep(),
      )
    })
  }
}
