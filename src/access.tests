import calls { Seen }
import server/access_test { Customer }
import server/scenarios { TestClient, anonymous }
import server/two_worlds
import ../share/languages { Language }
import ./helpers/gate { as_guide, asha, bhola, book, march, morning, open_gate }
import ./helpers/users { invited, joined, signed_in }
import ./main { play }
import ./people
import ./canceling
import ./drives
import ./guides
import ./days_away
import ./marks
import ./closing
import ./pay

// This fails if a user can see or change what's another's, or use what's only for staff. It finds
// each export by itself, so keep it when you replace the example. If the app is meant to share
// something, list that here.
test "each route keeps users apart" with scenarios {
  set_time_limit(5m)
  access_test.run(play, set_up_users, [
    :shared("/_calls/account/join"),
    :shared("/_calls/reset/*"),
    :shared("/_calls/guides/list /_calls/guides/profile /_calls/register/page"),
    :shared("/_calls/days_away/upcoming /_calls/drives/* /_calls/line/* /_calls/record/*"),
    :shared("/_calls/allowance/current /_calls/attention/list /_calls/fees/list /_calls/pay/*"),
  ])
}

// The test above lets a `:shared` route send anything. This one plays a scene twice, changing only
// a secret, and fails if any route then sends an outsider something different. Copy it for each
// thing that your app hides, such as a private title or a bid.
test "only staff can tell what a member's email address is" with scenarios {
  set_time_limit(5m)
  two_worlds.run(play, worlds => {
    (admin, (bo, _)) = (signed_in("admin"), invited("bo"))
    visitor = anonymous()
    _ = worlds.secretly_either(
      owner: admin,
      outsiders: [bo, visitor],
      () => admin.post_call(Server.people.invite("Ann", "ann@example.com", :member)),
      () => admin.post_call(Server.people.invite("Ann", "amy@example.com", :member)),
    )
    try_to_close([bo, visitor])
  })
}

test "other guides can't tell why a guide is away, or whether the reason changes" with scenarios {
  set_time_limit(5m)
  two_worlds.run(play, worlds => {
    clerk = open_gate()
    (guide, other) = (as_guide(clerk, asha), as_guide(clerk, bhola))
    guide.send(Server.days_away.add(asha, march(1), none, "harvest"))
    visitor = anonymous()
    _ = worlds.secretly_either(
      owner: guide,
      outsiders: [other, visitor],
      () => guide.post_call(Server.days_away.add(asha, march(2), none, "harvest")),
      () => guide.post_call(Server.days_away.add(asha, march(2), none, "hospital")),
    )
    try_to_close([other, visitor])
  })
}

// `two_worlds` can't make up the arguments for this call.
fn try_to_close(outsiders: [TestClient]) {
  sheet = outsiders[0].send(Server.pay.sheet(none))
  for client in outsiders { _ = client.post_call(Server.closing.close(Seen.of(sheet))) }
}

// List what a lower role may use after `except`, so that a route that's added later is refused too.
const only_for_admins = """
  /_calls/allowance/set /_calls/closing/close /_calls/fees/set
  /_calls/leaving/* /_calls/marks/* /_calls/people/*
  except /_calls/people/list /_calls/people/invite /_calls/people/withdraw
  /_calls/people/invite_guide /_calls/people/set_disabled /_calls/marks/mark /_calls/marks/mark_all
  """

// This is called for each of two users, on one server. If the test can't make an export work, it
// prints a line to add here, and a release waits for that.
fn set_up_users(name: Str) -> Customer {
  (signed_out, admin) = (joined("old-{name}"), signed_in("admin"))
  number = admin.send(Server.guides.add(name, [:hindi]))
  user = as_guide(admin, number)

  // The test enters a drive in each language, so there have to be guides to take them all.
  for i in 0..30 {
    _ = admin.send(Server.guides.add("spare-{name}-{i}", Language.all))
  }

  _ = book(admin, morning(2))
  user.send(Server.guides.set_speaks(number, :english, true))
  user.send(Server.days_away.add(number, march(20), march(22), "{name} is unwell"))
  user.send(Server.days_away.take_back(number, march(22), march(22)))
  expect signed_out.post("/_calls/sign_out", "").status() == 204
  ((clerk, _), (leaver, leaver_id)) =
    (invited("clerk-{name}", :clerk), invited("left-{name}", :clerk))
  _ = book(admin, morning(1), times: 3)
  last = admin.send(Server.drives.sheet(march(1))).shifts[0].drives.last()?.number else never
  expect admin.send(Server.marks.mark_all([last - 2, last - 1])) == 2
  admin.send(Server.marks.remove(last - 1))
  admin.send(Server.canceling.cancel(last))
  Customer {
    people: [user],
    staff: [copy admin, copy clerk],  // They may see every user's data.
    staff_only: [
      "/_calls/people/* /_calls/booking/* /_calls/canceling/* /_calls/leaving/*",
      "/_calls/guides/add /_calls/guides/rename /_calls/marks/* /_calls/fees/set /_calls/closing/*",
      "/_calls/allowance/set",
    ],
    refused: [(signed_out, "/_calls/account/me"), (clerk, only_for_admins)],
    leavers: [(leaver, admin.new_call(Server.people.set_disabled(leaver_id, true)))],
  }
}
