// Starts the server, which embeds the built page. Its settings are HOST, PORT, HOSTS, DATA,
// STET_BEHIND_PROXY, ADMIN_EMAIL, ADMIN_PASSWORD, JOIN_DOMAINS and those in mail_settings.stet.

import cores
import settings { Given }
import system
import server/backend
import server/built_page
import server/compression
import server/config
import server/earlier_pages
import server/http
import server/members
import server/password_reset
import server/private_rows
import server/saved_state
import ./access
import ./account
import ./join_domains
import ./people
import ./privacy  // so that its claims are proved
import ./ranking
import ./routes
import ./shared_situations
import ./state { database }
import ./trials

// Only these can look inside a saved path, an outcome, a situation or a path's reason.
claim never uses private_rows.read_as except [access.open, state.State.rules]

claim never uses private_rows.Private.read_for_index except [state.SituationIndexes.add_keys]

// `access.open` believes whatever id and rank it's given. Each of these claims whom it reads for.
claim never uses access.open except [
  access.path,
  access.own_paths,
  access.everyones_paths,
  access.path_to_advise_on,
  access.situation_to_answer,
  access.paths_awaiting_answer,
  access.shared_cases,
  access.shared_case,
  access.left_to_try,
  access.findings,
]

// The findings have each person's route, so only the ranking may read them.
claim never uses access.findings except [ranking.overview, ranking.question]
claim never uses access.attempts except [trials.report]

// So has each shared case, and these send on just its words and the service needed.
claim never uses access.shared_cases except [shared_situations.all, shared_situations.by_heading]
claim never uses access.shared_case except [shared_situations.find]

// Only this gives leave to invite someone, or to change or disable their account.
claim never uses members.as_staff except [access.as_admin]

// Only this sends an invitation, and it claims to save whose that is.
claim never uses password_reset.invite except [people.Invitation.save]

// Only this lets someone join with no invitation, and it claims to check their address.
claim never uses backend.sign_up_with_code except [account.join]

fn main() {
  system.private_file_modes()  // so that this machine's other users can't read what it saves
  host = settings.host("HOST") else "127.0.0.1"
  port = settings.port("PORT") else 8080
  routes.config().validate(host)  // so that a bad setting stops it before it upgrades the data
  domains = join_domains.from_settings()
  var page = built_page.load()
  with saved_state.Store = database.open(state.store_options), Given = settings.give(domains) {
    // After a deploy, a returning visitor then downloads only what has changed in the scripts.
    earlier_pages.remember(edit page, database.upload_folder().path)
    people.add_first_admin()

    // Up to four cores serve requests. They share what's provided above, and each has its own
    // copy of anything that's created inside this call (stet doc SERVICE.cores).
    cores.each(config.core_count(port), _ => {
      http.serve(
        host,
        port,
        routes.config(),
        routes.identify,
        backend.error_response,
        store: database.upkeep(),
        router => {
          routes.add(edit router)

          router.public_page("GET /*", page)
          router.health("/healthz", () => true)
        },
        order: compression.Gzipped(),
      )
    })
  }
}
