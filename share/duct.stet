// Ducts and their measurements. Lengths are in millimeters, and airflow is in liters a second.
import json { Json }

pub type Pascals = Decimal(1)

pub const min_side = 100
pub const max_side = 3_000

// A form shows the message that follows each `where`.
pub type Side = Int where min_side <= it <= max_side, "Enter a size from 100 to 3,000 mm."
pub type Airflow = Int where 10 <= it <= 20_000, "Enter an airflow from 10 to 20,000 L/s."

pub data Section is Json { width: Side, height: Side }

pub fn Section.area(self) -> Int { @width * @height }
pub fn Section.label(self) -> Text { "{@width} × {@height}" }

// A run's duct, as the drawing has it.
pub data Duct is Json { section: Section, airflow: Airflow }

pub const min_length = 100
pub const max_length = 30_000
pub const max_bends = 8

pub type Length = Int where min_length <= it <= max_length, "Enter a length from 100 to 30,000 mm."
pub type AddedLength = Int where 0 <= it <= max_length, "Enter a length of up to 30,000 mm."
pub type Bends = Int where 0 <= it <= max_bends, "Enter up to 8 bends."

// What a fitter wants to build instead. The duct has `section` for `length` of its drawn route, and
// the bends and the added length are made in that size too.
pub data Change is Json {
  section: Section,
  length: Length = 1_000,
  bends_45: Bends = 0,
  bends_90: Bends = 0,
  added_length: AddedLength = 0,
}

pub data CostedChange { change: Change, cost: Pascals }

pub fn Change.reroutes(self) -> Bool { @bends_45 > 0 or @bends_90 > 0 or @added_length > 0 }

pub fn Change.departs_from(self, drawn: Section) -> Bool { @section != drawn or @reroutes() }

// A length at the new size means nothing if there's no new size.
pub fn Change.differs_from(self, other: Change, drawn: Section) -> Bool {
  length = if @section == drawn { other.length } else { @length }
  Change { ..self, length } != other
}

// This decides whether the site coordinator has to sign.
pub fn Change.takes_new_space(self, drawn: Section) -> Bool {
  // Only a straight duct that fits inside the drawn one takes none.
  spec is_straight = @bends_45 + @bends_90 + @added_length == 0
  spec fits_inside = @section.width <= drawn.width and @section.height <= drawn.height
  claim result != (is_straight and fits_inside)

  @section.width > drawn.width or @section.height > drawn.height or @reroutes()
}

// The change in one line, such as "600 × 250 for 2000 mm, 2 bends of 90°".
pub fn Change.summary(self, drawn: Section) -> Text {
  var parts = List<Text>()
  if @section != drawn { parts.push("{@section.label()} for {@length} mm") }
  if @bends_45 > 0 { parts.push("{@bends_45.with_noun("bend", "bends")} of 45°") }
  if @bends_90 > 0 { parts.push("{@bends_90.with_noun("bend", "bends")} of 90°") }
  if @added_length > 0 { parts.push("{@added_length} mm longer") }
  parts.join(", ")
}
