import calls { Seen }
import server/access_test { Customer }
import server/scenarios { anonymous }
import server/two_worlds
import ./account { joined, signed_in }
import ./layout { planted_trial }
import ./main { play }
import ./people { invited }
import ./sheet { Version }
import ./stages
import ./weighing

// Everyone works on the same trials, so this is about roles. It finds each export by itself, and
// fails if a role can use one that isn't on its list below.
test "each role is refused all but its own routes" with scenarios {
  set_time_limit(5m)
  access_test.run(play, set_up_users, [:shared("/*")])
}

// This plays a scene twice, changing only a secret, and fails if any route then sends an outsider
// something different.
test "only a breeder can tell what someone's email address is" with scenarios {
  set_time_limit(5m)
  two_worlds.run(play, worlds => {
    (breeder, (bo, _)) = (signed_in("breeder"), invited("bo"))
    _ = worlds.secretly_either(
      owner: breeder,
      outsiders: [bo, anonymous()],
      () => breeder.post_call(Server.people.invite("Ann", "ann@example.com", :student)),
      () => breeder.post_call(Server.people.invite("Ann", "amy@example.com", :student)),
    )
  })
}

// What a role may use is listed after `except`, so a route that's added later is refused too.
const not_for_newcomers = """
  /_calls/* except /_calls/account/* /_calls/reset/* /_calls/session /_calls/sign_out
  /_calls/trials/list
  """

const not_for_students = """
  {not_for_newcomers} /_calls/trials/one /_calls/varieties/list /_calls/layout/rows
  /_calls/results/of_trial /_calls/spreadsheet/plots_csv
  """

const not_for_assistants =
  "{not_for_newcomers} /_calls/trials/one /_calls/sheet/* /_calls/weighing/*"

// This is called for each of two groups of users, on one server.
fn set_up_users(name: Str) -> Customer {
  (breeder, newcomer, signed_out) = (signed_in("breeder"), joined(name), joined("old-{name}"))
  expect signed_out.post("/_calls/sign_out", "").status() == 204
  ((student, student_id), (assistant, _)) =
    (invited("student-{name}"), invited("aide-{name}", :assistant))
  (leaver, leaver_id) = invited("left-{name}", :breeder)
  breeder.send(Server.people.set_disabled(leaver_id, true))
  _ = planted_trial(breeder, ["SRS"], rubys_student: student_id)
  harvested = planted_trial(breeder, ["SRS"])
  breeder.send(Server.stages.start_harvest(harvested))
  assistant.send(
    Server.weighing.weigh(harvested, Seen.of(Version { number: 101, revision: 0 }), 900, name)
  )
  Customer {
    people: [breeder, copy assistant, copy student],
    refused: [
      (signed_out, "/_calls/account/me"),
      (leaver, "/_calls/people/* /_calls/trials/*"),
      (newcomer, not_for_newcomers),
      (student, not_for_students),
      (assistant, not_for_assistants),
    ],
  }
}
