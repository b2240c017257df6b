// The people and the run that most scenes start with.
import server/scenarios { TestClient }
import ./people { invited }
import ./request { main_duct }
import ./run { Design }
import ./runs

pub const office: Design = Design {
  tag: "SA-01",
  serves: "Open office",
  fan: "AHU-1",
  duct: main_duct,
  allowance: 40,
}

// Finn is a fitter, Dana is the designer, and Cole is the coordinator.
pub data Crew { finn: TestClient, dana: TestClient, cole: TestClient, run_id: Text }

pub fn Crew.new() -> Crew {
  (finn, dana) = (invited("Finn").0, invited("Dana", :designer).0)
  cole = invited("Cole", :coordinator).0
  run_id = dana.send(Server.runs.add(office))
  Crew { finn, dana, cole, run_id }
}
