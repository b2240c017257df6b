// Ducts and their measurements. Lengths are in millimeters, and airflow is in liters a second.

pub type Pascals = Decimal(1)

pub const min_side = 100
pub const max_side = 3_000

// A form shows the message that follows each `where`.
pub type Side = Int where min_side <= it <= max_side, "Enter a size from 100 to 3,000 mm."
pub type Airflow = Int where 10 <= it <= 20_000, "Enter an airflow from 10 to 20,000 L/s."

pub data Section { width: Side, height: Side }

pub fn Section.label(self) -> Text { "{@width} × {@height}" }

// A run's duct, as the drawing has it.
pub data Duct { section: Section, airflow: Airflow }
