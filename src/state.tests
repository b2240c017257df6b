// These tests break each rule in `State.rules` on purpose. The mutations never do, so nothing else
// would notice if a rule were weakened or removed. Their helpers are in breaking.tests.
import ../share/duct { Change, Duct, Pascals, Section }
import ../share/proposal { Proposal }
import ./breaking {
  added_by, already_built, broken_by, broken_by_first_run, broken_by_refusal, broken_by_revising,
  broken_by_step, broken_by_telling, broken_by_withdrawing, broken_in, ended, entry_by,
  fully_signed, given, reported, run_with, sample_state, waiting, with_rework, withdrawal_by,
  withdrawn_by_ada,
}
import ./fixtures { bends, by, flat_250_for_2m, main_duct, office_run, sized }
import ./request { Outcome, Refusal, Report }
import ./run { Allowance, Design }
import ./samples { sample_runs }

const true_entries = "an entry in the history says who did what, and when"

// ## Names

test "only an admin can set someone else's name" {
  expect broken_by("ann", :fitter, db => db.names.put("ann", "Ann")) == ""
  expect broken_by("bo", :admin, db => db.names.put("ann", "Ann")) == ""
  expect broken_by("bo", :designer, db => db.names.put("ann", "Ann")).contains("else's name")
}

// ## Runs

test "only a designer adds, changes or removes a run, apart from an admin's samples" {
  role = each(Role.fitter, :designer, :coordinator, :admin)
  var before = State {}
  before.runs.insert("run", Run { design: office_run })
  broken = [
    broken_in(
      before,
      "bo",
      role,
      db => db.runs.put("run", given(Run { design: office_run }, 90, designer_id: "bo")),
    ),
    broken_in(before, "bo", role, db => db.runs.remove("run")),
    broken_in(before, "bo", role, db => db.runs.put("another", added_by("bo", sample_runs[4]))),
    broken_by_first_run("bo", role, added_by("bo", Design { ..sample_runs[4], allowance: 900 })),
  ]

  expect broken.all(rule => if role is :designer {
    rule == ""
  } else {
    rule.contains("only a designer")
  })

  expect (broken_by_first_run("bo", role, added_by("bo", sample_runs[4])) == "")
    == (role is :designer | :admin)
}

test "a new run's record has who added it, when and with what allowance, and nothing else" {
  added = added_by("dana", office_run)
  expect broken_by_first_run("dana", :designer, added) == ""
  expect broken_by_revising(Run { design: office_run }, added).contains("run's record")

  forged = each(
    Run { design: office_run },
    Run { ..added, design: Design { ..office_run, allowance: 900 } },
    added_by("dev", office_run),
    added_by("dana", office_run, at: Moment.epoch() + 1h),
    given(added, 50),
  )

  expect broken_by_first_run("dana", :designer, forged).contains("run's record")
}

test "a run's record has each allowance and each change of what it serves, and is never rewritten" {
  raised = given(Run { design: office_run }, 50)
  expect broken_by_revising(raised, given(raised, 90)) == ""
  expect broken_by_revising(raised, Run {
    ..raised,
    design: Design { ..raised.design, fan: "AHU-2" },
  }) == ""

  expect broken_by("dana", :designer, db => db.runs.put("another", raised)).contains("run's record")

  forged = each(
    Run { ..raised, design: Design { ..office_run, allowance: 90 } },  // with no entry
    Run { ..raised, record: [] },
    given(Run { ..raised, record: [] }, 90),  // with only the new entry
    given(Run { ..raised, design: Design { ..office_run, allowance: 89 } }, 90),
    Run { ..given(raised, 51), design: Design { ..office_run, allowance: 90 } },
    given(raised, 90, designer_id: "dev"),
    given(raised, 90, at: Moment.epoch() + 1h),
  )

  expect broken_by_revising(raised, forged).contains("run's record")
}

test "a correction of what a run serves is recorded with both wordings, who made it and when" {
  (saved, studio) = (Run { design: office_run }, Design { ..office_run, serves: "Studio" })
  corrected = saved.revised(studio, "dana", Moment.epoch())
  expect broken_by_revising(saved, corrected) == ""

  hall = Design { ..office_run, serves: "Hall" }
  forged = each(
    Run { design: studio },
    Run { design: hall }.revised(studio, "dana", Moment.epoch()),
    Run { ..corrected, design: hall },
    Run { ..corrected, design: Design { ..studio, allowance: 90 } },
    Run { ..given(saved, 90), design: Design { ..studio, allowance: 90 } },
    saved.revised(studio, "dev", Moment.epoch()),
    saved.revised(studio, "dana", Moment.epoch() + 1h),
  )

  expect broken_by_revising(saved, forged).contains("run's record")
}

test "no run is given a tag that another has" {
  twin = added_by("dana", Design { ..office_run, tag: each("SA-01", "sa-01", "SA -01") })
  expect broken_by("dana", :designer, db => db.runs.put("another", twin))
    .contains("a tag that another has")

  var before = sample_state(waiting())
  before.runs.insert("another", Run { ..twin, design: Design { ..office_run, tag: "SA-02" } })
  expect broken_in(before, "dana", :designer, db => db.runs.put("another", twin))
    .contains("a tag that another has")
}

test "a run that has requests stays as it was drawn, with its tag and its fan" {
  refusal = Refusal { refuser_id: "dana", reason: "No." }
  request = each(
    waiting(),
    waiting().signed(by("dana")),
    fully_signed(),
    ended(fully_signed(), :built),
    ended(waiting(), :refused(refusal)),
    ended(waiting(), :withdrawn),
  )

  expect broken_by("dana", :designer, request, db => db.runs.remove("run"))
    .contains("as it was drawn")
  design = each(
    Design { ..office_run, duct: Duct { ..main_duct, airflow: 2_000 } },
    Design { ..office_run, tag: "SA-02" },
    Design { ..office_run, tag: "sa-01" },
    Design { ..office_run, fan: "AHU-2" },
  )

  expect broken_by("dana", :designer, request, db => {
    _ = db.runs.update("run", saved => { saved.design = design })
  }).contains("as it was drawn")
}

// ## Requests

test "a request's pressure is the estimate for its dimensions" {
  less_air = Request("run", "finn", Duct { ..main_duct, airflow: 10 }, bends(2))
  cheaper = each(Request { ..waiting(), cost: 1 }, less_air)
  expect broken_by_step("finn", :fitter, waiting(), cheaper).contains("is the estimate")
}

test "a request that an earlier release estimated keeps its figure, and can still be signed" {
  earlier = Request { ..waiting(), cost: 9.1 }
  expect broken_by_step("dana", :designer, earlier, earlier.signed(by("dana"))) == ""
}

test "only its requester says what a request asks for, and it's never deleted" {
  (altered, taken_over) =
    (waiting().altered(flat_250_for_2m), Request { ..waiting(), requester_id: "bo" })
  expect broken_by_step("finn", :fitter, waiting(), altered) == ""
  expect broken_by_step("bo", :admin, waiting(), each(altered, taken_over))
    .contains("only its requester")
  expect broken_by("bo", :admin, db => db.requests.insert(2, waiting()))
    .contains("only its requester")
  expect broken_by("finn", :fitter, db => db.requests.remove(1)).contains("never deleted")
}

test "everything goes in the history, which is never rewritten" {
  altered = waiting().altered(flat_250_for_2m)
  expect broken_by("finn", :fitter, db => db.requests.put(1, altered)).contains("history")
  expect broken_by("finn", :fitter, db => db.history.remove((1, "0"))).contains("history")
  remark = entry_by("finn", :remarked("Mind the hatch."))
  expect broken_by("finn", :fitter, db => db.history.put((1, "0"), remark))
    .contains("never rewritten")
  expect broken_by("bo", :admin, db => db.history.insert((1, "1"), remark)).contains("history")
}

test "each step is saved with the entry that tells it, and with no other" {
  half_signed = waiting().signed(by("dana"))
  refused = ended(waiting(), :refused(Refusal { refuser_id: "dana", reason: "No." }))
  steps: List<(Str, Role, Request, Request, Event)> = [
    (
      "finn",
      :fitter,
      waiting(),
      waiting().altered(flat_250_for_2m),
      :altered(flat_250_for_2m, 14.8, false),
    ),
    (
      "finn",
      :fitter,
      half_signed,
      half_signed.altered(flat_250_for_2m),
      :altered(flat_250_for_2m, 14.8, true),
    ),
    ("dana", :designer, waiting(), half_signed, :signed(:designer)),
    ("cole", :coordinator, half_signed, fully_signed(), :signed(:coordinator)),
    ("dana", :designer, waiting(), refused, :refused("No.")),
    ("finn", :fitter, fully_signed(), ended(fully_signed(), :withdrawn), :withdrawn),
    ("finn", :fitter, fully_signed(), ended(fully_signed(), :built), :built),
    ("dana", :designer, half_signed, half_signed, :remarked("Mind the hatch.")),
  ]

  near_misses: List<Event> = [
    :sent(flat_250_for_2m, 14.8),
    :altered(bends(1), 14.8, false),
    :altered(flat_250_for_2m, 9, false),
    :signed(:admin),
    :refused("Yes."),
  ]

  for (user_id, role, from, to, truth) in steps {
    for event in steps.map(step => step.4) + near_misses {
      expect broken_by_telling(user_id, role, from, to, event)
        == if event == truth { "" } else { true_entries }
    }
  }
}

test "a new request's entry has what was asked for" {
  event: Event = each(
    Event.sent(bends(2), 9),
    :sent(bends(2), 1),
    :sent(flat_250_for_2m, 9),
    :remarked("Hello."),
  )
  expect broken_by("finn", :fitter, db => {
    db.requests.insert(2, waiting())
    db.history.insert((2, "0"), entry_by("finn", event))
  }) == if event == :sent(bends(2), 9) { "" } else { true_entries }
}

test "an entry has the time that it was made, and a request to belong to" {
  remark = entry_by("finn", :remarked("Mind the hatch."))
  misdated = Entry { ..remark, at: remark.at + 1h }
  expect broken_by("finn", :fitter, db => db.history.insert((1, "1"), misdated)) == true_entries
  expect broken_by("finn", :fitter, db => db.history.insert((2, "0"), remark)) == true_entries
}

test "people sign in turn, in their own name and role" {
  half_signed = waiting().signed(by("dana"))
  signed = half_signed.signed(by("cole"))
  expect broken_by_step("dana", :designer, waiting(), half_signed) == ""
  expect broken_by_step("cole", :coordinator, half_signed, signed) == ""
  expect broken_by_step("dev", :designer, waiting(), half_signed).contains("sign in turn")
  expect broken_by_step("dana", :admin, waiting(), half_signed).contains("sign in turn")
  expect broken_by_step("cole", :designer, half_signed, signed).contains("sign in turn")
  expect broken_by_step("cole", :coordinator, waiting(), signed).contains("sign in turn")
}

test "a run's total is the sum of its approved changes" {
  approved = fully_signed()
  expect broken_by("dana", :designer, approved, db => db.runs.put("run", Run {
    design: office_run,
  })).contains("total is the sum")
}

test "a run's total is within its allowance, whether the total rises or the allowance falls" {
  (allowance, rule) =
    each((Allowance(9), ""), (Allowance(8.9), "a run's total is within its allowance"))
  expect broken_by("dana", :designer, fully_signed(), db => {
    _ = db.runs.update("run", saved => { saved = given(saved, allowance) })
  }) == rule

  too_flat = Proposal { change: Change { section: Section { width: 600, height: 100 } } }
  too_much = Request("run", "finn", main_duct, too_flat)
  expect broken_by_step("dana", :designer, too_much, too_much.signed(by("dana")))
    .contains("within its allowance")
}

test "nobody signs their own request or signs twice, whatever their role is now" {
  expect broken_by_step("finn", :designer, waiting(), waiting().signed(by("finn")))
    .contains("nobody signs their own")
  (half_signed, signer) = (waiting().signed(by("dana")), each("finn", "dana"))
  expect broken_by_step(signer, :coordinator, half_signed, half_signed.signed(by(signer)))
    .contains("nobody signs their own request or signs twice")
}

test "the designer signs first" {
  early = Request { ..waiting(), coordinator: by("cole") }
  expect broken_by_step("cole", :coordinator, waiting(), early).contains("the designer signs first")
}

test "altering a request clears its signatures, and nothing else does" {
  half_signed = waiting().signed(by("dana"))
  still_signed = Request { ..half_signed.altered(flat_250_for_2m), designer: half_signed.designer }
  expect broken_by_step("finn", :fitter, half_signed, half_signed.altered(flat_250_for_2m)) == ""
  expect broken_by_step("finn", :fitter, half_signed, still_signed)
    .contains("clears its signatures")
  expect broken_by_step("bo", :admin, half_signed, waiting()).contains("nothing else does")
}

test "altering a request raises its revision, and nothing else moves that" {
  second = waiting().altered(flat_250_for_2m)
  reused = Request { ..second.altered(bends(1)), revision: each(1, 2) }
  expect broken_by_step("finn", :fitter, second, reused).contains("raises its revision")
  wound_back = Request { ..second.signed(by("dana")), revision: 1 }
  expect broken_by_step("dana", :designer, second, wound_back).contains("raises its revision")
}

test "only the right person ends a request, and a built or withdrawn one is final" {
  approved = fully_signed()
  (built, withdrawn) = (ended(approved, :built), ended(approved, :withdrawn))
  refused = ended(waiting(), :refused(Refusal { refuser_id: "dana", reason: "No." }))
  expect broken_by_step("finn", :fitter, approved, built) == ""
  expect broken_by_step("ada", :admin, approved, withdrawn) == ""
  expect broken_by_step("dana", :designer, waiting(), refused) == ""

  rule = "only the right person ends a request"
  expect broken_by_step("bo", :fitter, approved, withdrawn).contains(rule)
  expect broken_by_step("finn", :fitter, waiting(), ended(waiting(), :built)).contains(rule)
  expect broken_by_step("finn", :fitter, built, withdrawn).contains(rule)
  expect broken_by_step("finn", :fitter, withdrawn, approved).contains(rule)
  expect broken_by_step("finn", :fitter, refused, waiting()).contains(rule)
  expect broken_by_step("dana", :coordinator, waiting(), refused).contains(rule)
}

test "only the approver whose turn it is refuses, whatever they did in an earlier role" {
  half_signed = waiting().signed(by("dana"))
  expect broken_by_refusal("dana", :designer, waiting()) == ""
  expect broken_by_refusal("cole", :coordinator, half_signed) == ""

  rule = "only the right person ends a request"
  expect broken_by_refusal(each("dana", "finn"), :coordinator, half_signed).contains(rule)
  expect broken_by_refusal("finn", :designer, waiting()).contains(rule)
  expect broken_by_refusal("dev", :designer, half_signed).contains(rule)
  expect broken_by_refusal("cara", :coordinator, fully_signed()).contains(rule)
  needs_no_more = waiting().altered(flat_250_for_2m).signed(by("dana"))
  expect broken_by_refusal("cole", :coordinator, needs_no_more).contains(rule)
}

// ## Withdrawals

test "a withdrawal by someone else is kept for its requester, with who made it and when" {
  rule = "is kept for its requester"
  expect broken_by_withdrawing("ada", "finn", withdrawal_by("ada")) == ""
  expect broken_by_withdrawing("finn", "finn", none) == ""
  expect broken_by_withdrawing("ada", "finn", none).contains(rule)
  expect broken_by_withdrawing("ada", "ada", withdrawal_by("ada")).contains(rule)
  expect broken_by_withdrawing("ada", "finn", withdrawal_by("bo")).contains(rule)
  expect broken_by_withdrawing("ada", "finn", withdrawal_by("ada", at: Moment.epoch() + 1h))
    .contains(rule)
  expect broken_by_withdrawing("finn", "finn", withdrawal_by("finn")).contains(rule)

  before = each(sample_state(waiting()), withdrawn_by_ada())
  expect broken_in(before, "bo", :admin, db => db.undismissed.put(("finn", 1), withdrawal_by("bo")))
    .contains(rule)
}

test "only its requester dismisses a withdrawal, and that changes no request or history" {
  (before, rule) = (withdrawn_by_ada(), "only its requester dismisses")
  expect broken_in(before, "finn", :fitter, db => db.undismissed.remove(("finn", 1))) == ""
  expect broken_in(before, "ada", :admin, db => db.undismissed.remove(("finn", 1))).contains(rule)
  expect broken_in(before, "finn", :fitter, db => {
    db.undismissed.remove(("finn", 1))
    db.history.insert((1, "1"), entry_by("finn", :remarked("Got it.")))
  }).contains(rule)
}

// ## Reports

test "a report is its requester's or an admin's, starts unsigned, and leaves the approval alone" {
  (rule, three) = ("a report is its requester's", bends(3).change)
  for from in [fully_signed(), ended(fully_signed(), :built), reported()] {
    expect broken_by_step("finn", :fitter, from, from.reported("finn", three)) == ""
    expect broken_by_step("ada", :admin, from, from.reported("ada", three)) == ""
    expect broken_by_step("dana", :designer, from, from.reported("dana", three)).contains(rule)
  }

  for from in [waiting(), ended(fully_signed(), :withdrawn)] {
    expect broken_by_step("finn", :fitter, from, from.reported("finn", three)).contains(rule)
  }

  report = Report { reporter_id: "finn", change: three, cost: 13.5 }
  for forged in [
    fully_signed().reported("ada", three),
    fully_signed().reported("finn", bends(2).change),
    fully_signed().reported("finn", sized(600, 400)),
    ended(reported(), :reported(Report { ..report, cost: 9 })),
    ended(reported(), :reported(Report { ..report, designer: by("dana") })),
  ] {
    expect broken_by_step("finn", :fitter, fully_signed(), forged).contains(rule)
  }

  expect broken_by_step("finn", :fitter, fully_signed(), Request { ..reported(), revision: 1 })
    .contains("raises its revision")
}

test "an open report isn't dropped, and its request isn't altered, withdrawn or refused" {
  refused = ended(reported(), :refused(Refusal { refuser_id: "dana", reason: "No." }))
  expect broken_by_step("dana", :designer, reported(), refused).contains("an open report")
  to = each(
    ended(reported(), :open),
    ended(reported(), :withdrawn),
    reported().altered(flat_250_for_2m),
  )
  expect broken_by_step("finn", :fitter, reported(), to).contains("an open report")
}

test "a run's held pressure is the extra that its open reports need" {
  miscounted = Run { ..run_with(reported()), held: each(Pascals(0), 4.4, 13.5) }
  expect broken_by("dana", :designer, reported(), db => db.runs.put("run", miscounted))
    .contains("held pressure is the extra")
}

test "neither an approval nor a lower allowance takes pressure that's held" {
  rule = "neither an approval nor a lower allowance takes pressure that's held"
  fits = each(true, false)
  lowered = given(run_with(reported()), if fits { 13.5 } else { 13.4 })
  expect broken_by("dana", :designer, reported(), db => db.runs.put("run", lowered))
    == if fits { "" } else { rule }

  // Six bends would fit in the 31 Pa that isn't approved, but 4.5 of that is held.
  other = Request("run", "fay", main_duct, bends(if fits { 5 } else { 6 })).signed(by("dana"))
  var before = sample_state(reported())
  before.requests.insert(2, other)
  expect broken_in(before, "cole", :coordinator, db => {
    db.requests.put(2, other.signed(by("cole")))
    _ = db.runs.update("run", saved => { saved.used += other.cost })
    db.history.insert((2, "1"), entry_by("cole", :signed(:coordinator)))
  }) == if fits { "" } else { rule }
}

test "a report is decided in turn, by someone who has had no part in it" {
  made = fully_signed().reported("ada", each(bends(3).change, sized(600, 250)))
  for from in [made, made.signed(by("dana")), with_rework(made, "dev")] {
    for (user_id, role) in ["finn", "ada", "dana", "cole"].flat_map(
      id => Role.all.map(it => (id, it))
    ) {
      if from.stage() is :built { continue }
      is_turn = match from.stage() {
        :report_with_designer => role is :designer and user_id is "dana" | "cole"
        :report_with_coordinator => role is :coordinator and user_id == "cole"
        else => false
      }

      for to in [from.signed(by(user_id)), with_rework(from, user_id)] {
        expect (broken_by_step(user_id, role, from, to) == "") == is_turn
        expect broken_by_step("bo", role, from, to) != ""
      }
    }
  }
}

test "reported dimensions become approved only by fresh signatures for those dimensions" {
  half_signed = reported().signed(by("dev"))
  built = half_signed.signed(by("cara"))
  expect broken_by_step("cara", :coordinator, half_signed, built) == ""
  for forged in [
    Request { ..built, designer: by("dana") },
    Request { ..built, coordinator: by("cole") },
    Request { ..built, cost: 9 },
    Request { ..built, proposal: bends(4), cost: 18 },
    Request { ..built, proposal: Proposal { ..bends(3), place: "C4" } },
    ended(built, :open),
  ] {
    expect broken_by_step("cara", :coordinator, half_signed, forged) != ""
  }

  expect broken_by_step("cara", :coordinator, reported(), built) != ""
  expect broken_by_step("dev", :designer, reported(), Request { ..built, coordinator: none }) != ""
}

test "its requester or an admin puts a report right, to what was approved or else to nothing" {
  (from, right, wrong) = each(
    (reported(), Outcome.built, Outcome.withdrawn),
    (already_built(), Outcome.withdrawn, Outcome.built),
  )
  (to, event) = (ended(from, right), Event.put_right(right is :built))
  expect broken_by_telling("finn", :fitter, from, to, event) == ""
  expect broken_by_telling("ada", :admin, from, to, event) == ""
  expect broken_by_telling("dana", :designer, from, to, event).contains("an open report")
  expect broken_by_telling("finn", :fitter, from, ended(from, wrong), :put_right(wrong is :built))
    .contains("an open report")
  for untrue in [Event.built, :withdrawn, :put_right(wrong is :built), :signed_report(:fitter)] {
    expect broken_by_telling("finn", :fitter, from, to, untrue) == true_entries
  }
}

test "a request that's already built starts with an unsigned report, and its entry says so" {
  truth = Event.sent_as_built(bends(2), 9)
  cases: List<(Request, Event, Bool)> = [
    (already_built(), truth, true),
    (already_built(), :sent(bends(2), 9), false),
    (already_built().signed(by("dana")), truth, false),
    (waiting().reported("finn", bends(1).change), truth, false),
    (waiting(), truth, false),
  ]

  for (sent, event, is_allowed) in cases {
    broken = broken_by("finn", :fitter, db => {
      db.requests.insert(2, sent)
      db.runs.put("run", run_with(sent))
      db.history.insert((2, "0"), entry_by("finn", event))
    })

    expect (broken == "") == is_allowed
  }
}

test "a report that an earlier release estimated keeps its figure when it's signed" {
  report = Report { reporter_id: "finn", change: sized(600, 250), cost: 13.1 }
  earlier = ended(reported(), :reported(report))
  expect broken_by_step("dana", :designer, earlier, earlier.signed(by("dana"))) == ""
  expect earlier.signed(by("dana")).pressure_used() == 13.1
}
