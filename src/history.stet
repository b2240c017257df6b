// What has happened to a request.
import ../share/duct { Pascals }
import ../share/proposal { Proposal }
import ../share/roles { Role }
import ./request { Remark }

pub type Event = sent(proposal: Proposal, cost: Pascals) | signed(Role) | refused(Remark)

pub data Entry { actor_id: Text, at: Moment, event: Event }
