// Can I Read This Yet: tells a student which words of a passage they've been taught to read.
// NOTES.md lists the rules that must always hold, and README.md says what checks each one.

import cores
import settings
import system
import server/auth
import server/config
import server/http
import server/members
import server/private_rows
import server/saved_state
import server/slots
import ./access
import ./drafts
import ./report
import ./routes/accounts
import ./routes/lessons
import ./routes/passages
import ./routes/patterns
import ./routes/students
import ./routes/suffix_rules
import ./routes/suffix_sounds
import ./routes/words
import ./state { database, tutor_role }

// So a student's record can only be read for that student or a tutor, whichever route tries.
// The rules read the rows that a change edits, but only to allow it or refuse it.
claim never uses private_rows.read_as except [access.student_for, state.State.rules]

// So however many passages are sent, by whichever route, each waits until there's room for it.
claim before report.assess(_, _, _) inside slots.run_when_free_by_size { true }
claim before drafts.draft_passage(_, _) inside slots.run_when_free_by_size { true }

fn add_routes(edit router: http.Router<Text>) {
  accounts.add_routes(edit router)
  words.add_routes(edit router)
  patterns.add_routes(edit router)
  suffix_rules.add_routes(edit router)
  suffix_sounds.add_routes(edit router)
  lessons.add_routes(edit router)
  students.add_routes(edit router)
  passages.add_routes(edit router)
  router.health("/healthz", () => true)
}

fn sign_in(request: http.SignInRequest) -> auth.SignIn<Text> {
  members.identify_caller(request, database.members())
}

fn main() {
  system.private_file_modes()  // so that this machine's other users can't read what it saves
  host = settings.host("HOST") else "127.0.0.1"
  port = settings.port("PORT") else 8080
  http_config = http.Config { max_body: 65_536, staff_role: tutor_role, calls_per_tenant: 16 }

  // Check the settings first, since opening the data may upgrade it, and that can't be undone.
  http_config.validate(host)
  with saved_state.Store = database.open(), slots.Slots = slots.SlotTable.new() {
    role = accounts.role_for_head_tutor(settings.text("HEAD_TUTOR") else "")
    members.add_admin_from_env("HEAD_TUTOR", "HEAD_TUTOR_PASSWORD", database, role)
    cores.each(config.core_count(port), _ => {
      http.serve(
        host,
        port,
        http_config,
        sign_in,
        http.coded_errors,
        add_routes,
        store: database.upkeep(),
      )
    })
  }
}
