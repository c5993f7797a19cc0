// A service that pools survey records from sites that each code their answers differently.
//
// What must never happen, and what stops it:
// - A code is divided, or categories are merged for no reason. The claims in grouping.stet rule
//   those out, in the terms of promises.stet.
// - Dropping a site or setting a code aside makes the grouping coarser. See never_coarser.stet.
// - A record is left out of the table, counted twice or put on the wrong line, or the wrong site is
//   blamed for lost detail. See the claims in selection.stet and pool.stet.
// - An answer is set aside whose code is neither named nor rare, or the real answers could take a
//   count past its `counts_at_most`. Those files rule that out too, with bounds.stet.
// - With `rare`, a code comes back when it's raised, a site is dropped or another code is named.
//   See rarity_promises.stet.
// - A saved answer or code loses its meaning, or the wrong person changes one. `State.rules`
//   refuses that, whichever route tries, and validity.stet proves that no meaning is lost.
// - Someone reads what isn't for them. Rows can only be opened through access.stet, and records can
//   only be reached through record_table.stet.
// - A full disk keeps someone's access from being taken away. surveys.stet lets those changes use
//   the store's reserve, reserve.stet stops others from using it up, and full_disk.tests tries
//   both.
// - A stranger gets an account. The claim below has every sign-up go through admission.stet.
// - The join key is shown or saved. Only its hash outlasts the start, and accounts.tests looks for
//   it in replies, the log and the disk.

import cores
import settings
import system
import server/auth
import server/config
import server/http
import server/members
import server/private_rows
import server/saved_state
import ./access
import ./accounts
import ./admission
import ./analysis
import ./codes
import ./records
import ./state { database }
import ./surveys
import ./variables

// A survey's rows can only be read for one of its people. That takes this claim and those in
// access.stet.
claim never uses private_rows.read_as except [
  access.viewer_for,
  access.writer_for,
  state.State.rules,
]

// Each new account's request has been admitted. package.stet bars the other ways to make one.
claim before members.sign_up_and_log_in inside accounts.join {
  admission.Admission.must_admit returned _
}

fn add_routes(edit router: http.Router<Text>) {
  accounts.add_routes(edit router)
  surveys.add_routes(edit router)
  variables.add_routes(edit router)
  codes.add_routes(edit router)
  records.add_routes(edit router)
  analysis.add_routes(edit router)
  router.health("/healthz", () => true)
}

fn sign_in(request: http.SignInRequest) -> auth.SignIn<Text> {
  members.identify_caller(request, database.members())
}

// HOSTS lists the names that the server answers to, DATA is the folder for its data, and JOIN_KEY
// is the secret that people need to sign up.
fn main() {
  system.private_file_modes()  // so that this machine's other users can't read what it saves
  host = settings.host("HOST") else "127.0.0.1"
  port = settings.port("PORT") else 8080

  http_config = http.Config { max_body: 65_536, logged_params: ["survey"] }

  // Check the settings first, since opening the data may upgrade it, and that can't be undone.
  http_config.validate(host)
  who_may_join = admission.from_settings(host)
  with settings.Given = settings.give(who_may_join), saved_state.Store = database.open() {
    cores.each(config.core_count(port), _ => {
      http.serve(
        host,
        port,
        http_config,
        sign_in,
        http.coded_errors,
        add_routes,
        store: database.upkeep(),
      )
    })
  }
}
