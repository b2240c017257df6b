// A request to change a run, and the signatures that it collects.
import json { Json }
import ../share/duct { Change, CostedChange, Duct, Pascals }
import ../share/estimate
import ../share/proposal { Proposal }
import ../share/stage { Stage }

pub type Remark = Text
  where not it.is_blank() and it.char_count() <= 500, "Write something, in up to 500 characters."

pub data Signature { signer_id: Text, at: Moment }
pub data Refusal { refuser_id: Text, reason: Remark }
pub data Rework { orderer_id: Text, reason: Remark }
pub data Withdrawal { withdrawer_id: Text, at: Moment }

// What was really built. Until it's fully signed, the request's own fields keep what was approved.
// Its last signature closes it, so it only ever holds the first of two.
pub data Report {
  reporter_id: Text,
  change: Change,
  cost: Pascals,
  designer: Signature? = none,
  rework: Rework? = none,
} where cost >= 0

pub type Outcome = open | refused(Refusal) | withdrawn | built | reported(Report)

// There's no field that says "approved". That's worked out from the signatures, so it can't outlast
// them. `cost` is saved, so that a later change to the estimate doesn't alter what people signed.
pub data Request {
  run_id: Text,
  requester_id: Text,
  drawn: Duct,
  proposal: Proposal,
  cost: Pascals,
  revision: Int = 1,
  designer: Signature? = none,
  coordinator: Signature? = none,
  outcome: Outcome = :open,
} where cost >= 0

// Which request someone was looking at, and how it stood. Each decision comes with one, so nobody
// signs for dimensions that they haven't seen.
pub data Version is Json { number: Int, revision: Int, stage: Stage }

pub fn Request.new(run_id: Str, requester_id: Str, drawn: Duct, proposal: Proposal) -> Request {
  Request { run_id, requester_id, drawn, proposal, cost: estimate.cost(drawn, proposal.change) }
}

pub fn Request.takes_new_space(self) -> Bool { @proposal.change.takes_new_space(@drawn.section) }

pub fn Request.report(self) -> Report? {
  if @outcome is :reported(report) { report } else { none }
}

// The dimensions and the pressure of its open report, or else its own.
pub fn Request.latest(self) -> CostedChange {
  match @outcome {
    :reported(report) => CostedChange { change: report.change, cost: report.cost }
    else => CostedChange { change: @proposal.change, cost: @cost }
  }
}

pub fn Request.stage(self) -> Stage {
  // A fitter is told to build just when he has every signature that he needs, and nobody has
  // stopped the change.
  spec is_signed = @designer is not none and (@coordinator is not none or not @takes_new_space())
  claim (result is :approved) == (is_signed and @outcome is :open)

  match @outcome {
    :refused(_) => :refused
    :withdrawn => :withdrawn
    :built => :built
    :reported(report) if report.rework is not none => :rework
    :reported(report) if report.designer is none => :report_with_designer
    :reported(_) => :report_with_coordinator
    :open => @stage_by_signatures()
  }
}

fn Request.stage_by_signatures(self) -> Stage {
  if @designer is none { return :with_designer }
  if @coordinator is none and @takes_new_space() { :with_coordinator } else { :approved }
}

pub fn Request.version(self, number: Int) -> Version {
  Version { number, revision: @revision, stage: @stage() }
}

// Whether its own dimensions stand approved, as they still do while a report is open.
pub fn Request.has_approval(self) -> Bool {
  spec is_signed = @designer is not none and (@coordinator is not none or not @takes_new_space())
  claim result == (@outcome is :built or (is_signed and @outcome is :open | :reported(_)))

  unreported = if @outcome is :reported(_) { @stage_by_signatures() } else { @stage() }
  unreported is :approved | :built
}

// How much of its run's allowance this takes now.
pub fn Request.pressure_used(self) -> Pascals {
  claim if @has_approval() { result == @cost } else { result == 0 }

  if @has_approval() { @cost } else { 0 }
}

// The extra that its open report needs.
pub fn Request.pressure_held(self) -> Pascals {
  // What's in the ductwork is never undercounted, and an unsigned report frees nothing.
  claim if @outcome is :reported(open) {
    @pressure_used() + result == max(@pressure_used(), open.cost)
  } else {
    result == 0
  }

  :reported(report) = @outcome else return 0
  max(report.cost - @pressure_used(), 0)
}

pub fn Request.altered(self, proposal: Proposal) -> Request {
  claim result.proposal == proposal and result.stage() is :with_designer

  Request { ..Request(@run_id, @requester_id, @drawn, proposal), revision: @revision + 1 }
}

// This replaces any report that's open.
pub fn Request.reported(self, reporter_id: Str, change: Change) -> Request {
  report = Report { reporter_id, change, cost: estimate.cost(@drawn, change) }
  Request { ..self, revision: @revision + 1, outcome: :reported(report) }
}

// Adds whichever signature comes next. access.stet says who may give it.
pub fn Request.signed(self, signature: Signature) -> Request {
  if @outcome is :reported(report) { return @with_report_signed(report, signature) }
  if @designer is none {
    Request { ..self, designer: signature }
  } else {
    Request { ..self, coordinator: signature }
  }
}

fn Request.with_report_signed(self, report: Report, signature: Signature) -> Request {
  if report.designer is none and report.change.takes_new_space(@drawn.section) {
    return Request { ..self, outcome: :reported(Report { ..report, designer: signature }) }
  }

  Request {
    ..self,
    proposal: Proposal { ..@proposal, change: report.change },
    cost: report.cost,
    designer: report.designer else signature,
    coordinator: if report.designer is none { none } else { signature },
    outcome: :built,
  }
}
