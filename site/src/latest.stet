// The dimensions and the pressure that a screen shows for a request.
import ../../share/duct { CostedChange }
import ../../src/requests { Summary }

// They're its open report's, or else its own. The page can't call `Request.latest`, which makes the
// same choice on the server.
pub fn of(request: Summary) -> CostedChange {
  match request.report {
    some(report) => CostedChange { change: report.change, cost: report.cost }
    none => CostedChange { change: request.proposal.change, cost: request.cost }
  }
}
