// How far a request has got.
import ./roles { Role }

pub table Stage    | title: Str             | approver: Role? | uses_allowance: Bool {
  with_designer    | "With the designer"    | :designer       | false
  with_coordinator | "With the coordinator" | :coordinator    | false
  approved         | "Approved"             | none            | true
  built            | "Built"                | none            | true
  refused          | "Refused"              | none            | false
  withdrawn        | "Withdrawn"            | none            | false
}

pub fn Stage.is_waiting(self) -> Bool { @approver is not none }
pub fn Stage.is_final(self) -> Bool { self is :built | :withdrawn }
