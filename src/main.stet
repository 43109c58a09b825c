// Starts the server, which embeds the built page. Its settings are HOST, PORT, HOSTS, DATA,
// STET_BEHIND_PROXY, ADMIN_EMAIL, ADMIN_PASSWORD and those in mail_settings.stet.

import cores
import settings
import system
import server/backend
import server/built_page
import server/compression
import server/config
import server/earlier_pages
import server/http
import server/members
import server/password_reset
import server/private_rows
import server/saved_state
import ./access
import ./account
import ./outlook
import ./own_places
import ./people
import ./privacy  // so that its claims are proved
import ./reports
import ./routes
import ./state { database }
import ./ticks
import ./week

// Only access.own_week can find a saved week, or look inside one.
claim never uses state.State.sealed_week except [access.own_week]
claim never uses private_rows.read_as except [access.own_week]

// No other query, mutation or job reads a week. Before you add one here, add it to privacy.stet.
claim never uses access.own_week except [
  week.mine,
  week.save,
  outlook.mine,
  ticks.set,
  reports.in_square,
  reports.send,
  reports.withdraw,
  own_places.list,
  own_places.add,
  own_places.rename,
  own_places.delete,
]

// Any code may call what's listed above, so these keep other files from getting a week that way.
claim never uses week.mine except [week.add_routes]
claim never uses week.save except [week.add_routes]
claim never uses outlook.mine except [outlook.add_routes]
claim never uses ticks.set except [ticks.add_routes]
claim never uses reports.in_square except [reports.add_routes]
claim never uses reports.send except [reports.add_routes]
claim never uses reports.withdraw except [reports.add_routes]
claim never uses own_places.list except [own_places.add_routes]
claim never uses own_places.add except [own_places.add_routes]
claim never uses own_places.rename except [own_places.add_routes]
claim never uses own_places.delete except [own_places.add_routes]

// `State.rules` would let any mutation overwrite its own caller's week. Each of these claims which
// part of it changes.
claim never uses state.State.put_week except [access.save_own_week]

claim never uses access.save_own_week except [
  week.save,
  ticks.set,
  reports.send,
  reports.withdraw,
  own_places.add,
  own_places.rename,
  own_places.delete,
]

// An account comes from an invitation, or from the settings. account.join is proved to refuse.
claim never uses password_reset.invite except [people.Invitation.save]
claim never uses members.add_admin_from_env_with except [people.add_first_admin]
claim never uses members.add_account
claim never uses backend.sign_up_with_code
claim never uses backend.sign_up
claim never uses members.sign_up
claim never uses members.sign_up_and_log_in
claim never uses members.sign_up_with_identity
claim never uses members.sign_up_as_guest
claim never uses members.add_admin_from_env
claim never uses password_reset.invite_by_hand

// Whatever shuts someone out has to withdraw their invitations. An invitee hasn't sent any.
claim never uses members.disable except [people.set_disabled]
claim never uses members.set_role except [people.set_role, people.Invitation.save]
claim never uses members.remove_account

fn main() {
  system.private_file_modes()  // so that this machine's other users can't read what it saves
  host = settings.host("HOST") else "127.0.0.1"
  port = settings.port("PORT") else 8080
  routes.config().validate(host)  // so that a bad setting stops it before it upgrades the data
  var page = built_page.load()
  with saved_state.Store = database.open(state.store_options) {
    // After a deploy, a returning visitor then downloads only what has changed in the scripts.
    earlier_pages.remember(edit page, database.upload_folder().path)
    people.add_first_admin()

    // Up to four cores serve requests. They share what's provided above, and each has its own
    // copy of anything that's created inside this call (stet doc SERVICE.cores).
    cores.each(config.core_count(port), _ => {
      http.serve(
        host,
        port,
        routes.config(),
        routes.identify,
        backend.error_response,
        store: database.upkeep(),
        router => {
          routes.add(edit router)

          router.public_page("GET /*", page)
          router.health("/healthz", () => true)
        },
        order: compression.Gzipped(),
      )
    })
  }
}
