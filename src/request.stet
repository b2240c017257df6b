// A request to change a run, and the signatures that it collects.
import ../share/duct { Duct, Pascals }
import ../share/estimate
import ../share/proposal { Proposal }
import ../share/stage { Stage }

pub type Remark = Text
  where not it.is_blank() and it.char_count() <= 500, "Write something, in up to 500 characters."

pub data Signature { signer_id: Text, at: Moment }
pub data Refusal { refuser_id: Text, reason: Remark }
pub data Withdrawal { withdrawer_id: Text, at: Moment }
pub type Outcome = open | refused(Refusal) | withdrawn | built

// There's no field that says "approved". That's worked out from the signatures, so it can't outlast
// them. `cost` is saved, so that a later change to the estimate doesn't alter what people signed.
pub data Request {
  run_id: Text,
  requester_id: Text,
  drawn: Duct,
  proposal: Proposal,
  cost: Pascals,
  revision: Int = 1,
  designer: Signature? = none,
  coordinator: Signature? = none,
  outcome: Outcome = :open,
} where cost >= 0

// Which request someone was looking at, and how it stood. Each decision comes with one, so nobody
// signs for dimensions that they haven't seen.
pub data Version { number: Int, revision: Int, stage: Stage }

pub fn Request.new(run_id: Str, requester_id: Str, drawn: Duct, proposal: Proposal) -> Request {
  Request { run_id, requester_id, drawn, proposal, cost: estimate.cost(drawn, proposal.change) }
}

pub fn Request.takes_new_space(self) -> Bool { @proposal.change.takes_new_space(@drawn.section) }

pub fn Request.stage(self) -> Stage {
  // A fitter is told to build just when he has every signature that he needs, and nobody has
  // stopped the change.
  spec is_signed = @designer is not none and (@coordinator is not none or not @takes_new_space())
  claim (result is :approved) == (is_signed and @outcome is :open)

  match @outcome {
    :refused(_) => :refused
    :withdrawn => :withdrawn
    :built => :built
    :open if @designer is none => :with_designer
    :open if @coordinator is none and @takes_new_space() => :with_coordinator
    :open => :approved
  }
}

pub fn Request.version(self, number: Int) -> Version {
  Version { number, revision: @revision, stage: @stage() }
}

// How much of its run's allowance this takes now.
pub fn Request.pressure_used(self) -> Pascals {
  claim if @stage() is :approved or @outcome is :built { result == @cost } else { result == 0 }

  if @stage().uses_allowance { @cost } else { 0 }
}

pub fn Request.altered(self, proposal: Proposal) -> Request {
  claim result.proposal == proposal and result.stage() is :with_designer

  Request { ..Request(@run_id, @requester_id, @drawn, proposal), revision: @revision + 1 }
}

// Adds whichever signature comes next. access.stet says who may give it.
pub fn Request.signed(self, signature: Signature) -> Request {
  if @designer is none {
    Request { ..self, designer: signature }
  } else {
    Request { ..self, coordinator: signature }
  }
}
