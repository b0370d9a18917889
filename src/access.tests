import calls { Edit, Seen }
import server/access_test { Customer }
import server/scenarios { TestClient, anonymous }
import server/two_worlds
import ../share/limits { usual }
import ../share/minutes { between, tuesday }
import ./account { joined, signed_in }
import ./bookings
import ./fixtures { add_tool, book_job, open_shop, planned, reserving, Shop, usual_choices }
import ./jobs
import ./main { play }
import ./notices
import ./people { invited }
import ./proposals
import ./workshop

// This fails if a user can see or change what's another's, or use what's only for staff. It finds
// each export by itself. What the whole workshop shares is listed here.
test "each route keeps users apart" with scenarios {
  set_time_limit(5m)
  access_test.run(play, set_up_users, [
    :shared("/_calls/account/join"),
    :shared("/_calls/reset/*"),
    :shared("/_calls/sheets/of_day"),
    :shared("/_calls/tools/list"),
    :shared("/_calls/workshop/setup"),
    :shared_input("/_calls/bookings/*", "tool_id"),
    :shared_input("/_calls/jobs/*", "tool_id"),
    :shared_input("/_calls/proposals/propose", "tool_id"),

    // Any text can be a password. If the test tried a tool's id, it would lose the one that it
    // knows.
    :shared_input("/_calls/account/change_password", "new_password"),
  ])
}

// The test above lets a `:shared` route send anything. This one plays a scene twice, changing only
// a secret, and fails if any route then sends an outsider something different.
test "only staff can tell what a member's email address is" with scenarios {
  set_time_limit(5m)
  two_worlds.run(play, worlds => {
    Shop { owner, amina, pen, .. } = open_shop()
    _ = worlds.secretly_either(
      owner: owner,
      outsiders: [amina, anonymous()],
      () => owner.post_call(Server.people.invite("Ann", "ann@example.com", :preparator)),
      () => owner.post_call(Server.people.invite("Ann", "amy@example.com", :preparator)),
    )

    use_the_book(amina, owner, pen)
  })
}

test "nobody else can tell whether someone still has a notice" with scenarios {
  set_time_limit(5m)
  two_worlds.run(play, worlds => {
    Shop { owner, amina, hassan, pen, .. } = open_shop()
    lost = reserve_slot(amina, pen, "14:00", "15:00")
    owner.send(Server.bookings.cancel(lost))
    _ = worlds.secretly(
      owner: amina,
      outsiders: [hassan, owner, anonymous()],
      () => amina.post_call(Server.notices.dismiss(lost.value.id)),
    )

    use_the_book(hassan, owner, pen)
  })
}

// List what a lower role may use after `except`, so that a route that's added later is refused too.
const only_for_owners = """
  /_calls/people/* except /_calls/people/list /_calls/people/invite /_calls/people/withdraw
  /_calls/people/set_disabled /_calls/people/invitations_at_stake
  """

// This is called for each of two users, on one server. If the test can't make an export work, it
// prints a line to add here, and a release waits for that.
fn set_up_users(name: Str) -> Customer {
  (user, signed_out, owner) = (joined(name), joined("old-{name}"), signed_in("owner"))
  expect signed_out.post("/_calls/sign_out", "").status() == 204
  ((foreman, _), (leaver, leaver_id)) =
    (invited("foreman-{name}", :foreman), invited("left-{name}", :foreman))
  saved = owner.send(Server.workshop.setup()).compressor
  _ = owner.send(Server.workshop.set_compressor(Edit.of(saved, usual)))
  tool = add_tool(owner, "Pen of {name}", 30)
  use_the_book(user, owner, tool)
  use_a_job(user, tool)
  book_and_shorten(leaver, tool, "14:00", "15:00", "14:30")
  Customer {
    people: [user],
    staff: [copy owner, copy foreman],  // They may see every user's data.
    staff_only: [
      "/_calls/people/*",
      "/_calls/tools/* except /_calls/tools/list",
      "/_calls/workshop/* except /_calls/workshop/setup",
    ],
    refused: [(signed_out, "/_calls/account/viewer"), (foreman, only_for_owners)],
    leavers: [(leaver, owner.new_call(Server.people.set_disabled(leaver_id, true)))],
  }
}

// Gives the test a working example of each call about a booking, and leaves the user with a notice.
fn use_the_book(user: TestClient, owner: TestClient, tool: Str) {
  book_and_shorten(user, tool, "16:00", "17:00", "16:30")
  begun = reserve_slot(user, tool, "09:00", "09:30")
  switch_and_undo(user, begun, add_tool(owner, "Spare {tool}", 20))
  user.send(Server.bookings.finish(begun))
  user.send(Server.bookings.cancel(reserve_slot(user, tool, "12:00", "13:00")))
  owner.send(Server.bookings.cancel(reserve_slot(user, tool, "12:00", "13:00")))
}

// Does the same for a job, and leaves the user with one that's short.
fn use_a_job(user: TestClient, tool: Str) {
  user.send(Server.jobs.end(book_job(user, tool, "0:05", tuesday), 1))
  choices = usual_choices(tool)
  one_sitting = Server.proposals.propose(5, tuesday, choices)
  id = user.send(Server.jobs.book_new("Drotops", 60, choices, user.send(one_sitting)))
  user.send(Server.jobs.book_the_rest(id, 55, choices, user.send(one_sitting)))
}

// `begun` is from 09:00 to 09:30.
fn switch_and_undo(user: TestClient, begun: Seen<bookings.Slot>, other_tool: Str) {
  id = user.send(Server.bookings.switch_tool(begun, other_tool))
  rest = bookings.Slot { id, tool_id: other_tool, span: between("09:05", "09:30") }
  user.send(Server.bookings.cancel(Seen.of(rest)))
  tool = begun.value.tool_id
  longer = Edit.of(planned(tool, "09:00", "09:05"), planned(tool, "09:00", "09:30"))
  _ = user.send(Server.bookings.change(begun.value.id, longer))
}

fn book_and_shorten(user: TestClient, tool: Str, from: Str, until: Str, sooner: Str) {
  id = user.send(reserving(tool, from, until))
  shorter = Edit.of(planned(tool, from, until), planned(tool, from, sooner))
  _ = user.send(Server.bookings.change(id, shorter))
}

fn reserve_slot(user: TestClient, tool_id: Str, from: Str, until: Str) -> Seen<bookings.Slot> {
  id = user.send(reserving(tool_id, from, until))
  Seen.of(bookings.Slot { id, tool_id, span: between(from, until) })
}
