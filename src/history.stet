// What has happened to a request.
import server/backend_uploads { SavedFile }
import ../share/duct { Change, Pascals }
import ../share/proposal { Proposal }
import ../share/roles { Role }
import ./request { Remark }

pub type Event =
  | sent(proposal: Proposal, cost: Pascals)
  | altered(proposal: Proposal, cost: Pascals, was_signed: Bool)
  | signed(Role)
  | refused(Remark)
  | withdrawn
  | built
  | remarked(Remark)
  | photographed(SavedFile)
  | reported(change: Change, cost: Pascals, was_reported: Bool)
  | signed_report(Role)
  | ordered_rework(Remark)
  | put_right(was_approved: Bool)
  | sent_as_built(proposal: Proposal, cost: Pascals)

pub data Entry { actor_id: Text, at: Moment, event: Event }
