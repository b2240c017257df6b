// What has happened to a request.
import ../share/duct { Pascals }
import ../share/proposal { Proposal }

pub type Event = | sent(proposal: Proposal, cost: Pascals)

pub data Entry { actor_id: Text, at: Moment, event: Event }
