// What a fitter asks for, and why. A signature covers all of it.
import ./duct { Change, Section }

pub table Obstacle | title: Str {
  beam             | "Steel beam"
  pipe             | "Pipework"
  cable_tray       | "Cable tray"
  duct             | "Another duct"
  equipment        | "Equipment"
  other            | "Other obstacle"
}

// This may be blank, since typing is hard in gloves.
pub type Place = Text where it.char_count() <= 120, "Keep it to 120 characters."

pub data Proposal { change: Change, obstacle: Obstacle = :beam, place: Place = "" }

pub fn Proposal.reason(self) -> Text {
  if @place.is_blank() { @obstacle.title } else { "{@obstacle.title}, {@place.trim()}" }
}

// Nobody is shown the spaces around a place, or a length at the new size if there's no new size.
pub fn Proposal.differs_from(self, other: Proposal, drawn: Section) -> Bool {
  @change.differs_from(other.change, drawn) or @reason() != other.reason()
}
