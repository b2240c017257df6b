// The people and the run that most scenes start with.
import calls { Edit, ExportCall, Seen }
import server/scenarios { TestClient }
import ../share/duct { Pascals }
import ../share/proposal { Proposal }
import ./people { invited }
import ./request { Version, main_duct }
import ./requesting
import ./requests { Summary }
import ./run { Design }
import ./runs
import ./signing

pub const office: Design = Design {
  tag: "SA-01",
  serves: "Open office",
  fan: "AHU-1",
  duct: main_duct,
  allowance: 40,
}

// Finn is a fitter, Dana is the designer, and Cole is the coordinator.
pub data Crew { finn: TestClient, dana: TestClient, cole: TestClient, run_id: Text }

pub fn Crew.new() -> Crew {
  (finn, dana) = (invited("Finn").0, invited("Dana", :designer).0)
  cole = invited("Cole", :coordinator).0
  run_id = dana.send(Server.runs.add(office))
  Crew { finn, dana, cole, run_id }
}

pub fn Crew.asking(self, proposal: Proposal) -> ExportCall<Int> {
  Server.requesting.send(@run_id, Seen.of(main_duct), proposal)
}

// Has Finn send a request, and returns its number.
pub fn Crew.ask(self, proposal: Proposal) -> Int { @finn.send(@asking(proposal)) }

pub fn Crew.look_at(self, number: Int) -> Summary { @finn.send(Server.requests.one(number)) }

pub fn Crew.left(self) -> Pascals { @finn.send(Server.runs.list())[0].budget.left() }

pub fn Crew.revise(self, design: Design) -> Design {
  saved = @dana.send(Server.runs.list())[0].design
  @dana.send(Server.runs.revise(@run_id, Edit.of(saved, design)))
}

// The request as it is now, as a page that's up to date would have it.
pub fn Crew.seen(self, number: Int) -> Seen<Version> { Seen.of(@look_at(number).version) }

pub fn Crew.approving(self, number: Int) -> ExportCall<()> { Server.signing.approve(@seen(number)) }

pub fn Crew.refusing(self, number: Int) -> ExportCall<()> {
  Server.signing.refuse(@seen(number), "It blocks the walkway.")
}

// Has Finn ask for a change, and everyone sign it. Returns its number.
pub fn Crew.get_approved(self, proposal: Proposal) -> Int {
  number = @ask(proposal)
  @dana.send(@approving(number))
  if @look_at(number).stage is :with_coordinator { @cole.send(@approving(number)) }
  number
}
