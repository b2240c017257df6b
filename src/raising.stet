// Raising a run's allowance just far enough for one signature, and giving it in the same save.
import calls { Seen }
import server/backend { Tx, User }
import ../share/duct { Pascals }
import ../share/roles
import ./access
import ./request { Request, Version }
import ./run { Allowance, Design, Run }
import ./signing
import ./state { State }

// A run's allowance as it is, and as it would be.
pub data Raise { from: Pascals, to: Pascals }

pub type Offer = available(Raise) | unavailable(reason: Text)

// Returns none unless lack of pressure is all that stops this person's signature.
pub fn offer(user: User, saved: Request, its_run: Run) -> Offer? {
  if access.refusal(user.id, roles.with_rank(user.role), saved, :sign) is not none { return none }
  raise = try least_raise(saved, its_run)
  if Allowance.of(raise.to) is none { return :unavailable(over_the_limit(raise)) }
  if not access.may(user, :revise) { return :unavailable(needs_a_designer(raise)) }
  :available(raise)
}

// `confirmed` has the figures that were in the question.
export mutation raise_and_approve(
  user: User,
  edit db: State,
  edit tx: Tx,
  seen: Seen<Version>,
  confirmed: Raise,
) {
  saved = access.request_to(:sign, db, user, seen)
  access.permit(user, :revise)
  its_run = db.run_of(saved)
  raise = least_raise(saved, its_run) else fail figures_changed("It now fits, so press Approve.")
  if raise != confirmed {
    fail figures_changed("It now needs an allowance of {raise.to} Pa.")
  }

  allowance = Allowance.of(raise.to) else fail calls.invalid(over_the_limit(raise))

  raised = its_run.revised(Design { ..its_run.design, allowance }, user.id, tx.now)
  db.runs.put(saved.run_id, raised)
  signing.approve(user, edit db, edit tx, seen)
}

// Returns none if the next signature fits as it is.
fn least_raise(saved: Request, its_run: Run) -> Raise? {
  is_report = saved.stage().is_reported
  if is_report and saved.pressure_held() == 0 { return none }

  // A report's extra is already held.
  own: Pascals = if is_report { 0 } else { saved.cost }
  raise = Raise { from: its_run.design.allowance, to: its_run.used + its_run.held + own }
  if raise.to > raise.from { raise } else { none }
}

// This isn't a Seen's refusal, which the page would take for news of an alteration.
fn figures_changed(advice: Str) -> calls.CallError {
  calls.invalid(
    "The run's figures have changed since you were asked, so nothing was saved. {advice}"
  )
}

fn over_the_limit(raise: Raise) -> Text {
  "This needs an allowance of {raise.to} Pa, which is above the limit of 1,000 Pa."
}

fn needs_a_designer(raise: Raise) -> Text {
  "Only a ventilation designer can raise the allowance. Ask one to make it {raise.to} Pa."
}
