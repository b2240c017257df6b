// Raising a run's allowance just far enough for one signature, and giving it in the same save.
import calls { Seen }
import server/backend { Tx, User }
import ../share/duct { Pascals }
import ../share/roles
import ./access
import ./request { Request, Signature, Version }
import ./run { Allowance, Design, Run }
import ./signing
import ./state { State }

// A run's allowance as it is, and as it would be.
pub data Raise { from: Pascals, to: Pascals }

pub type Offer = available(Raise) | unavailable(reason: Text)

// Returns none unless lack of pressure is all that stops this person's signature.
pub fn offer(user: User, saved: Request, its_run: Run) -> Offer? {
  claim is_offer_for(user, saved, its_run, result)

  if access.refusal(user.id, roles.with_rank(user.role), saved, :sign) is not none { return none }
  raise = try least_raise(saved, its_run)
  if Allowance.of(raise.to) is none { return :unavailable(over_the_limit(raise)) }
  if not access.may(user, :revise) { return :unavailable(needs_a_designer(raise)) }
  :available(raise)
}

// `confirmed` has the figures that were in the question.
export mutation raise_and_approve(
  user: User,
  edit db: State,
  edit tx: Tx,
  seen: Seen<Version>,
  confirmed: Raise,
) {
  // It's accepted just when the request is as it was seen, and this very raise is due.
  claim succeeds
    == ((old db).requests.row(seen.value.number) is some(was)
      and was.revision == seen.value.revision
      and was.stage() == seen.value.stage
      and (old db).runs.row(was.run_id) is some(old_run)
      and may_raise(user, was, old_run, confirmed))

  // The confirmed figure and one signature are saved together, or neither is.
  claim if succeeds {
    (old db).requests.row(seen.value.number) is some(was)
      and (old db).runs.row(was.run_id) is some(old_run)
      and db.runs.row(was.run_id) is some(new_run)
      and new_run.design.allowance == confirmed.to
      and new_run.design == Design { ..old_run.design, allowance: new_run.design.allowance }
      and db.runs.differs_only_at((old db).runs, was.run_id)
      and db.requests.row(seen.value.number)
        == was.signed(Signature { signer_id: user.id, at: tx.now })
      and db.requests.differs_only_at((old db).requests, seen.value.number)
  } else {
    identical(db, old db)
  }

  // It leaves nothing to spare, apart from what the request will need at its second signature.
  claim if succeeds {
    db.requests.row(seen.value.number) is some(row)
      and db.runs.row(row.run_id) is some(new_run)
      and if row.stage() is :with_coordinator {
        new_run.design.allowance == new_run.used + new_run.held + row.cost
      } else {
        new_run.design.allowance == new_run.used + new_run.held
      }
  }

  saved = access.request_to(:sign, db, user, seen)
  access.permit(user, :revise)
  its_run = db.run_of(saved)
  raise = least_raise(saved, its_run) else fail figures_changed("It now fits, so press Approve.")
  if raise != confirmed {
    fail figures_changed("It now needs an allowance of {raise.to} Pa.")
  }

  allowance = Allowance.of(raise.to) else fail calls.invalid(over_the_limit(raise))

  raised = its_run.revised(Design { ..its_run.design, allowance }, user.id, tx.now)
  db.runs.put(saved.run_id, raised)
  signing.approve(user, edit db, edit tx, seen)
}

// Someone who lacks only pressure gets the raise that would be accepted, or else a reason.
pub spec fn is_offer_for(user: User, saved: Request, its_run: Run, shown: Offer?) -> Bool {
  (shown is not none) == lacks_only_pressure(user, saved, its_run) and every raise: Raise {
    (shown == Offer.available(raise)) == may_raise(user, saved, its_run, raise)
  }
}

spec fn lacks_only_pressure(user: User, saved: Request, its_run: Run) -> Bool {
  access.refusal(user.id, roles.with_rank(user.role), saved, :sign) is none
    and not signing.fits(saved, its_run)
}

spec fn may_raise(user: User, saved: Request, its_run: Run, raise: Raise) -> Bool {
  lacks_only_pressure(user, saved, its_run)
    and roles.with_rank(user.role) is :designer
    and raise.from == its_run.design.allowance
    and raise.to <= 1_000
    and if saved.outcome is :reported(_) {
      raise.to == its_run.used + its_run.held
    } else {
      raise.to == its_run.used + its_run.held + saved.cost
    }
}

// Returns none if the next signature fits as it is.
fn least_raise(saved: Request, its_run: Run) -> Raise? {
  (allowance, shortfall) = (its_run.design.allowance, signing.shortfall(saved, its_run))
  if shortfall == 0 { none } else { Raise { from: allowance, to: allowance + shortfall } }
}

// This isn't a Seen's refusal, which the page would take for news of an alteration.
fn figures_changed(advice: Str) -> calls.CallError {
  calls.invalid(
    "The run's figures have changed since you were asked, so nothing was saved. {advice}"
  )
}

fn over_the_limit(raise: Raise) -> Text {
  "This needs an allowance of {raise.to} Pa, which is above the limit of 1,000 Pa."
}

fn needs_a_designer(raise: Raise) -> Text {
  "Only a ventilation designer can raise the allowance. Ask one to make it {raise.to} Pa."
}
