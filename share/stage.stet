// How far a request has got.
import ./roles { Role }

pub table Stage           | title: Str                    | approver: Role? | is_reported: Bool {
  with_designer           | "With the designer"           | :designer       | false
  with_coordinator        | "With the coordinator"        | :coordinator    | false
  approved                | "Approved"                    | none            | false
  built                   | "Built"                       | none            | false
  refused                 | "Refused"                     | none            | false
  withdrawn               | "Withdrawn"                   | none            | false
  report_with_designer    | "Report with the designer"    | :designer       | true
  report_with_coordinator | "Report with the coordinator" | :coordinator    | true
  rework                  | "Rework ordered"              | none            | true
}

// A request or its report is waiting for a signature.
pub fn Stage.is_waiting(self) -> Bool { @approver is not none }

// It would take more of the allowance if it were signed. A report that's waiting doesn't count,
// since what it needs is already held.
pub fn Stage.wants_pressure(self) -> Bool { @is_waiting() and not @is_reported }

// There's nothing left to do, though a built change can still be reported on.
pub fn Stage.is_final(self) -> Bool { self is :built | :withdrawn }
