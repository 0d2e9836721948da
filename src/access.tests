import server/access_test { Customer }
import server/scenarios { anonymous }
import server/two_worlds
import ./account { joined, signed_in }
import ./crews { new_crew, post }
import ./entry { Entry }
import ./job { Job, block, entry_on, seen, start_job }
import ./main { play }
import ./people { invited }
import ./register
import ./setup { describe_pass }
import ./sheets

// This fails if a user can see or change what's another's, or use what's only for staff. It finds
// each export by itself. What everyone on the job is meant to see is listed as shared.
test "each route keeps users apart" with scenarios {
  set_time_limit(5m)
  access_test.run(play_on_pass, set_up_users, [
    :shared("/_calls/account/join"),
    :shared("/_calls/reset/*"),
    :shared("/_calls/blockages/list"),
    :shared("/_calls/credit/*"),
    :shared("/_calls/diary/*"),
    :shared("/_calls/pass/*"),
    :shared("/_calls/preview/sheet"),
    :shared("/_calls/register/*"),
    // This test sends each request twice, and a double is refused. sheets.tests has its callers.
    :untested("/_calls/sheets/hand_in"),
  ])
}

// The test above lets a `:shared` route send anything. This one plays a scene twice, changing only
// a secret, and fails if any route then sends an outsider something different.
test "only an engineer can tell what a member's email address is" with scenarios {
  set_time_limit(5m)
  two_worlds.run(play, worlds => {
    Job { engineer: admin, bo, .. } = start_job()
    _ = worlds.secretly_either(
      owner: admin,
      outsiders: [bo, anonymous()],
      () => admin.post_call(Server.people.invite("Cy", "cy@example.com", :member)),
      () => admin.post_call(Server.people.invite("Cy", "di@example.com", :member)),
    )
  })
}

fn play_on_pass(scene: fn()) {
  play(() => {
    describe_pass(signed_in("admin"))
    scene()
  })
}

// List what a lower role may use after `except`, so that a route that's added later is refused too.
const only_for_admins = """
  /_calls/people/* except /_calls/people/list /_calls/people/invite /_calls/people/withdraw
  /_calls/people/set_disabled
  """

const only_on_the_job = """
  /* except /_calls/account/* /_calls/reset/* /_calls/session /_calls/sign_out
  """

// This is called for each of two users, on one server. If the test can't make an export work, it
// prints a line to add here, and a release waits for that.
fn set_up_users(name: Str) -> Customer {
  (user, signed_out, admin) = (joined(name), joined("old-{name}"), signed_in("admin"))
  expect signed_out.post("/_calls/sign_out", "").status() == 204
  ((clerk, _), (leaver, leaver_id)) =
    (invited("clerk-{name}", :engineer), invited("left-{name}", :engineer))
  newcomer = joined("new-{name}")
  post(admin, name, new_crew(admin, "Crew {name}"))
  _ = block(admin, 1, 10, 11)
  first = user.send(Server.sheets.hand_in(Entry { ..entry_on(1, 10, 11), note: "From {name}" }))
  second = user.send(Server.sheets.correct(seen(user, first), entry_on(1, 10, 12)))
  user.send(Server.sheets.withdraw(seen(user, second)))
  Customer {
    people: [user],
    staff: [copy admin, copy clerk],  // They may see every user's data.
    staff_only: [
      "/_calls/people/*", "/_calls/setup/*", "/_calls/crews/*", "/_calls/review/*",
      "/_calls/preview/blockage", "/_calls/blockages/record", "/_calls/blockages/strike_out",
    ],
    refused: [
      (signed_out, "/_calls/account/me"),
      (newcomer, only_on_the_job),
      (clerk, only_for_admins),
    ],
    leavers: [(leaver, admin.new_call(Server.people.set_disabled(leaver_id, true)))],
  }
}

test "a crew's note tells another crew nothing" with scenarios {
  set_time_limit(5m)
  two_worlds.run(play, worlds => {
    job = start_job()
    _ = worlds.secretly_either(
      owner: job.ann,
      outsiders: [job.bo, joined("cy"), anonymous()],
      () => job.ann.post_call(Server.sheets.hand_in(Entry {
        ..entry_on(1, 10, 11),
        note: "dozer broke",
      })),
      () => job.ann.post_call(Server.sheets.hand_in(Entry {
        ..entry_on(1, 10, 11),
        note: "all is well",
      })),
    )
    expect job.bo.send(Server.register.one(1)).history.is_empty()
    _ = job.bo.post_call(Server.sheets.correct(seen(job.bo, 1), entry_on(1, 10, 12)))
    _ = job.bo.post_call(Server.sheets.withdraw(seen(job.bo, 1)))
  })
}
