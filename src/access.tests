import calls { Seen }
import server/access_test { Customer }
import server/scenarios { TestClient, anonymous }
import server/two_worlds
import ./account { joined, signed_in }
import ./crews { new_crew, post }
import ./fixtures { february, test_pass }
import ./job {
  Job, accepting, accepting_part, block, correct, entry_on, hand_in, handing_in, seen, start_job,
  withdraw,
}
import ./main { play }
import ./people { invited }
import ./periods { close_through, first_week_closed }
import ./register
import ./setup { describe_pass }
import ./sheets
import ./preview
import ./review
import ./blockages
import ./reset

// This fails if a user can see or change what's another's, or use what's only for staff. It finds
// each export by itself. What everyone on the job is meant to see is listed as shared.
test "each route keeps users apart" with scenarios {
  set_time_limit(5m)
  access_test.run(play_on_pass, set_up_users, [
    :shared("/_calls/account/join"),
    :shared("/_calls/reset/*"),
    :shared("/_calls/blockages/list"),
    :shared("/_calls/credit/*"),
    :shared("/_calls/diary/*"),
    :shared("/_calls/pass/*"),
    :shared("/_calls/preview/sheet"),
    :shared("/_calls/register/*"),
    :shared("/_calls/statements/*"),
  ])
}

// The test above lets a `:shared` route send anything. This one plays a scene twice, changing only
// a secret, and fails if any route then sends an outsider something different.
test "only an engineer can tell what a member's email address is" with scenarios {
  set_time_limit(5m)
  two_worlds.run(play, worlds => {
    job = start_job()
    Job { engineer: admin, bo, .. } = job
    _ = hand_in(job.ann, february(1), 10, 11)
    _ = worlds.secretly_either(
      owner: admin,
      outsiders: [bo, anonymous()],
      () => admin.post_call(Server.people.invite("Cy", "cy@example.com", :member)),
      () => admin.post_call(Server.people.invite("Cy", "di@example.com", :member)),
    )
    pry(bo, job)
  })
}

fn play_on_pass(scene: fn()) {
  play(() => {
    describe_pass(signed_in("admin"), test_pass())
    scene()
  })
}

// List what a lower role may use after `except`, so that a route that's added later is refused too.
const only_for_admins = """
  /_calls/people/* except /_calls/people/list /_calls/people/invite /_calls/people/withdraw
  /_calls/people/set_disabled
  """

const only_on_the_job = """
  /* except /_calls/account/* /_calls/reset/* /_calls/session /_calls/sign_out
  """

// This is called for each of two users, on one server. If the test can't make an export work, it
// prints a line to add here, and a release waits for that.
fn set_up_users(name: Str) -> Customer {
  (user, signed_out, admin) = (joined(name), joined("old-{name}"), signed_in("admin"))
  expect signed_out.post("/_calls/sign_out", "").status() == 204
  ((clerk, _), (leaver, leaver_id)) =
    (invited("clerk-{name}", :engineer), invited("left-{name}", :engineer))
  newcomer = joined("new-{name}")

  // Everyone on the job may read a crew's name, so it doesn't have the user's in it.
  post(admin, name, new_crew(admin, "Crew {admin.send(Server.crews.list()).size + 1}"))
  _ = block(admin, february(1), 10, 11)
  first = hand_in(user, february(1), 10, 11, note: "From {name}")
  second = correct(user, first, entry_on(february(1), 10, 12))
  withdraw(user, second)
  admin.send(accepting_part(admin, hand_in(user, february(2), 10, 12), 10, 11))
  Customer {
    people: [user],
    staff: [copy admin, copy clerk],  // They may see every user's data.
    staff_only: [
      "/_calls/people/*", "/_calls/setup/*", "/_calls/crews/*", "/_calls/review/*",
      "/_calls/preview/part", "/_calls/preview/blockage", "/_calls/preview/still_clear",
      "/_calls/blockages/record", "/_calls/blockages/strike_out", "/_calls/closing/*",
    ],
    refused: [
      (signed_out, "/_calls/account/me"),
      (newcomer, only_on_the_job),
      (clerk, only_for_admins),
    ],
    leavers: [(leaver, admin.new_call(Server.people.set_disabled(leaver_id, true)))],
  }
}

// The test makes up most calls by itself, but not those whose inputs have to agree. So the outsider
// sends those, about sheet 1.
fn pry(outsider: TestClient, job: Job) {
  (sheet, entry) = (seen(job.bo, 1), entry_on(february(1), 10, 11))
  stretch = sheet.value.stretch
  _ = outsider.post_call(Server.preview.sheet(entry.date, stretch, 1))
  _ = outsider.post_call(Server.preview.blockage(entry.date, stretch, none))
  _ = outsider.post_call(Server.preview.still_clear(entry.date, stretch))
  _ = outsider.post_call(Server.sheets.correct(sheet, entry_on(february(1), 10, 12)))
  _ = outsider.post_call(Server.sheets.withdraw(sheet))
  _ = outsider.post_call(Server.review.send_back(sheet, "No"))
  _ = outsider.post_call(accepting(job.bo, 1))
  _ = outsider.post_call(Server.preview.part(1, 10, 10.5))
  _ = outsider.post_call(accepting_part(job.engineer, 1, 10, 10.5))
  _ = outsider.post_call(Server.blockages.record(:slide, :before, entry))
  _ = outsider.post_call(Server.reset.set_password("a-guess", "another-password"))
  _ = outsider.post_call(Server.account.change_password("a-guess", "another-password"))
  for blockage in job.bo.send(Server.blockages.list()) {
    _ = outsider.post_call(Server.blockages.strike_out(Seen.of(blockage), "No"))
  }

  // Bo's own sheet is for the same road and day.
  _ = outsider.post_call(handing_in(outsider, entry))
  _ = outsider.post_call(Server.sheets.correct(seen(job.bo, 2), entry_on(february(1), 10, 12)))
  _ = outsider.post_call(Server.sheets.withdraw(seen(job.bo, 3)))
}

test "a crew's note tells another crew nothing" with scenarios {
  set_time_limit(5m)
  two_worlds.run(play, worlds => {
    (job, cy) = (start_job(), joined("cy"))
    _ = worlds.secretly_either(
      owner: job.ann,
      outsiders: [job.bo, cy, anonymous()],
      () => job.ann.post_call(
        handing_in(job.ann, entry_on(february(1), 10, 11, note: "dozer broke"))
      ),
      () => job.ann.post_call(
        handing_in(job.ann, entry_on(february(1), 10, 11, note: "all is well"))
      ),
    )
    expect job.bo.send(Server.register.one(1)).history.is_empty()
    for outsider in [job.bo, cy] { pry(outsider, job) }
  })
}

test "an engineer's reason for returning a sheet tells another crew nothing" with scenarios {
  set_time_limit(5m)
  two_worlds.run(play, worlds => {
    (job, cy) = (start_job(), joined("cy"))
    _ = block(job.engineer, february(1), 10, 11)
    sheet = seen(job.ann, hand_in(job.ann, february(1), 10, 11))
    _ = worlds.secretly_either(
      owner: job.engineer,
      outsiders: [job.bo, cy, anonymous()],
      () => job.engineer.post_call(Server.review.send_back(sheet, "you were seen in the tea shop")),
      () => job.engineer.post_call(Server.review.send_back(sheet, "wrong day")),
    )
    for outsider in [job.bo, cy] { pry(outsider, job) }
  })
}

test "an engineer's reason for accepting a part tells another crew nothing" with scenarios {
  set_time_limit(5m)
  two_worlds.run(play, worlds => {
    job = start_job()
    _ = hand_in(job.ann, february(1), 10, 11)
    one = accepting_part(job.engineer, 1, 10, 10.5, reason: "you were seen in the tea shop")
    other = accepting_part(job.engineer, 1, 10, 10.5, reason: "wrong marker")
    _ = worlds.secretly_either(
      owner: job.engineer,
      outsiders: [job.bo],
      () => job.engineer.post_call(one),
      () => job.engineer.post_call(other),
    )
    expect seen(job.bo, 1).value.part is not none
    pry(job.bo, job)
  })
}

test "the adjustment for a returned sheet doesn't tell another crew the reason" with scenarios {
  set_time_limit(5m)
  two_worlds.run(play, worlds => {
    job = first_week_closed()
    sheet = seen(job.ann, 1)
    _ = worlds.secretly_either(
      owner: job.engineer,
      outsiders: [job.bo],
      () => job.engineer.post_call(Server.review.send_back(sheet, "you were seen in the tea shop")),
      () => job.engineer.post_call(Server.review.send_back(sheet, "wrong day")),
    )
    expect close_through(job.engineer, 14).all.adjustments == -4_000
  })
}

test "someone who moves to another crew leaves its notes behind, and can read the new one's"
    with scenarios {
  play(() => {
    job = start_job()
    _ = (hand_in(job.ann, february(1), 10, 11), hand_in(job.bo, february(1), 11, 12))
    post(job.engineer, "ann", 2)
    expect [1, 2].map(number => job.ann.send(Server.register.one(number)).history.size) == [0, 1]
    expect withdraw(job.ann, 1) fails e and e.kind is :forbidden
  })
}
