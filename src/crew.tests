// The people and the run that most scenes start with.
import calls { Edit, ExportCall, Seen }
import test_tabs { css }
import server/scenarios { TestClient }
import ../share/duct { Change, Pascals }
import ../share/proposal { Proposal }
import ./account { signed_in }
import ./fixtures { bends, flat_350, office_run, sized }
import ./people { invited }
import ./photos
import ./reporting
import ./request { Version }
import ./requesting
import ./requests { Summary }
import ./run { Allowance, Design }
import ./runs
import ./signing
import ./timeline

// Finn is a fitter, Dana is the designer, and Cole is the coordinator.
pub data Crew { finn: TestClient, dana: TestClient, cole: TestClient, run_id: Text }

pub fn Crew.new() -> Crew {
  crew = without_run()
  Crew { ..crew, run_id: crew.dana.send(Server.runs.add(office_run)) }
}

// The admin has loaded the sample runs, and the crew's is SA-01.
pub fn Crew.on_samples() -> Crew {
  crew = without_run()
  signed_in("admin").send(Server.runs.load_samples())
  crew.at("SA-01")
}

fn without_run() -> Crew {
  (finn, dana) = (invited("Finn").0, invited("Dana", :designer).0)
  Crew { finn, dana, cole: invited("Cole", :coordinator).0, run_id: "" }
}

// The same people, working on another run.
pub fn Crew.at(self, tag: Str) -> Crew {
  found = @finn.send(Server.runs.list()).filter(listed => listed.design.tag == tag)
  Crew { ..self, run_id: found[0].id }
}

pub fn Crew.design(self) -> Design { @finn.send(Server.runs.one(@run_id)).design }

pub fn Crew.asking(self, proposal: Proposal) -> ExportCall<Int> {
  Server.requesting.send(@run_id, Seen.of(office_run.drawing()), proposal)
}

// Has Finn or another `fitter` send a request, and returns its number.
pub fn Crew.ask(self, proposal: Proposal, fitter: TestClient? = none) -> Int {
  (fitter else @finn).send(@asking(proposal))
}

pub fn Crew.look_at(self, number: Int) -> Summary { @finn.send(Server.requests.one(number)) }

pub fn Crew.left(self) -> Pascals {
  @finn.send(Server.runs.list()).filter(listed => listed.id == @run_id)[0].budget.left()
}

// The run's approved and held pressure, and what's left, which is below zero if it's over.
pub fn Crew.totals(self) -> (Pascals, Pascals, Pascals) {
  budget = @finn.send(Server.runs.one(@run_id)).budget
  (budget.used, budget.held, budget.left())
}

// The run's record, as Finn reads it on its screen.
pub fn Crew.record(self) -> List<Text> { @finn.open_tab("/runs/{@run_id}").texts(css(".revision")) }

// Who did what to a request, as its history has it.
pub fn Crew.story(self, number: Int) -> List<Text> {
  @finn.send(Server.timeline.list(number)).map(item => "{item.name} {item.did}")
}

pub fn Crew.allow(self, allowance: Allowance) { _ = @revise(Design { ..@design(), allowance }) }

pub fn Crew.revise(self, design: Design) -> Design {
  @dana.send(Server.runs.revise(@run_id, Edit.of(@design(), design)))
}

// The request as it is now, as a page that's up to date would have it.
pub fn Crew.seen(self, number: Int) -> Seen<Version> { Seen.of(@look_at(number).version) }

pub fn Crew.approving(self, number: Int) -> ExportCall<()> { Server.signing.approve(@seen(number)) }

pub fn Crew.refusing(self, number: Int) -> ExportCall<()> {
  Server.signing.refuse(@seen(number), "It blocks the walkway.")
}

pub fn Crew.ordering_rework(self, number: Int) -> ExportCall<()> {
  Server.signing.order_rework(@seen(number), "It starves the office.")
}

pub fn Crew.reporting(self, number: Int, change: Change) -> ExportCall<()> {
  Server.reporting.report(@seen(number), change)
}

// Has Finn report what he built.
pub fn Crew.report(self, number: Int, change: Change) { @finn.send(@reporting(number, change)) }

// Has Finn or another `fitter` send a request as already built, and returns its number.
pub fn Crew.send_as_built(self, proposal: Proposal, fitter: TestClient? = none) -> Int {
  (fitter else @finn).send(
    Server.reporting.send_as_built(@run_id, Seen.of(office_run.drawing()), proposal)
  )
}

pub fn Crew.putting_right(self, number: Int) -> ExportCall<()> {
  Server.reporting.put_right(@seen(number))
}

pub fn adding_photo(number: Int, bytes: List<u8>) -> ExportCall<()> {
  Server.photos.add(number, calls.Upload {
    client_file_name: "beam.png",
    client_content_type: "image/png",
    bytes,
  })
}

// Has Finn or another `fitter` ask for a change, and everyone sign it. Returns its number.
pub fn Crew.get_approved(self, proposal: Proposal, fitter: TestClient? = none) -> Int {
  number = @ask(proposal, fitter: fitter)
  @dana.send(@approving(number))
  if @look_at(number).stage is :with_coordinator { @cole.send(@approving(number)) }
  number
}

// ## Runs that are short of pressure
// Each of these brings in a second fitter, Fay, and returns her.

// Request 1 is Fay's eight approved bends, which use 36 of the 40 Pa.
pub fn Crew.nearly_fill(self) -> TestClient {
  fay = invited("Fay").0
  _ = @get_approved(bends(8), fitter: fay)
  fay
}

// Request 1 is Finn's approved 600 × 350, and 2 is Fay's six approved bends. He then reports his as
// 600 × 200, which puts the run 8.4 Pa over.
pub fn Crew.go_over(self) -> TestClient {
  (number, fay) = (@get_approved(flat_350), invited("Fay").0)
  _ = @get_approved(bends(6), fitter: fay)
  @report(number, sized(600, 200))
  fay
}

// The same, and request 3 is Fay's one more bend, which is with Dana.
pub fn Crew.go_over_with_one_waiting(self) -> TestClient {
  fay = @go_over()
  _ = @ask(bends(1), fitter: fay)
  fay
}
