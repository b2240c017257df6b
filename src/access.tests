import calls { Seen }
import server/access_test { Customer }
import server/scenarios { anonymous }
import server/two_worlds
import ./account { joined, signed_in }
import ./crew { adding_photo }
import ./fixtures { bends, flat_250_for_2m, office_run, tiny_png }
import ./main { play }
import ./people { invited }
import ./reporting
import ./request { Version }
import ./requesting
import ./runs
import ./signing

// Everyone on the site shares its data, so this is about roles, visitors and people who have left.
// It finds each export by itself, including any that's added later.
test "each route refuses the people that it isn't for" with scenarios {
  set_time_limit(5m)

  // Nobody may join by themselves, and the samples only load on a site that has no runs.
  // account.tests and runs.tests try those.
  access_test.run(play, set_up_users, [
    :shared("/*"),
    :untested("/_calls/account/join"),
    :untested("/_calls/runs/load_samples"),
  ])
}

// This plays a scene twice, changing only a secret, and fails if any route then sends an outsider
// something different.
test "only an admin can tell what someone's email address is" with scenarios {
  set_time_limit(5m)
  two_worlds.run(play, worlds => {
    (admin, (bo, _)) = (signed_in("admin"), invited("bo"))
    _ = worlds.secretly_either(
      owner: admin,
      outsiders: [bo, anonymous()],
      () => admin.post_call(Server.people.invite("Ann", "ann@example.com", :designer)),
      () => admin.post_call(Server.people.invite("Ann", "amy@example.com", :designer)),
    )

    (dana, _) = invited("dana", :designer)
    run_id = dana.send(Server.runs.add(office_run))
    drawing = Seen.of(office_run.drawing())
    asking = Server.requesting.send(run_id, drawing, flat_250_for_2m)
    (number, other) = (bo.send(asking), bo.send(asking))
    seen = Seen.of(Version { number, revision: 1, stage: :with_designer })
    dana.send(Server.signing.approve(Seen.of(Version { ..seen.value, number: other })))
    approved = Seen.of(Version { number: other, revision: 1, stage: :approved })

    // The test can't find arguments for these by itself.
    for outsider in [bo, anonymous()] {
      _ = outsider.post_call(Server.runs.load_samples())
      _ = outsider.post_call(Server.requesting.alter(seen, bends(2)))
      _ = outsider.post_call(Server.reporting.report(approved, bends(2).change))
      _ = outsider.post_call(Server.reporting.send_as_built(run_id, drawing, flat_250_for_2m))
      _ = outsider.post_call(adding_photo(number, tiny_png()))
    }
  })
}

// What a role may use comes after `except`, so that a route that's added later is refused too.
const not_for_fitters = """
  /_calls/people/* /_calls/runs/* except /_calls/runs/list /_calls/runs/one /_calls/runs/my_actions
  """

const not_for_visitors = """
  /_calls/* except /_calls/account/sign_in /_calls/reset/* /_calls/session /_calls/sign_out
  """

// This is called twice, on one server.
fn set_up_users(name: Str) -> Customer {
  (admin, fitter, signed_out) = (signed_in("admin"), joined(name), joined("old-{name}"))
  (designer, _) = invited("designer-{name}", :designer)
  (leaver, leaver_id) = invited("left-{name}", :designer)
  expect signed_out.post("/_calls/sign_out", "").status() == 204
  admin.send(Server.people.set_disabled(leaver_id, true))

  design = run.Design { ..office_run, tag: name }
  run_id = designer.send(Server.runs.add(design))
  number = fitter.send(Server.requesting.send(run_id, Seen.of(design.drawing()), flat_250_for_2m))
  fitter.send(adding_photo(number, tiny_png()))
  Customer {
    people: [copy designer, copy fitter],
    staff: [admin],
    staff_only: ["/_calls/people/*"],
    refused: [
      (fitter, not_for_fitters),
      (signed_out, not_for_visitors),
      (leaver, not_for_visitors),
    ],
  }
}
