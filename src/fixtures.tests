// The run, the changes and the other values that tests share. share/estimate.tests works out costs
// like these by hand.
import codec
import ../share/duct { Change, Duct, Section }
import ../share/proposal { Proposal }
import ./request { Signature }
import ./run { Design }

pub const main_duct = Duct { section: Section { width: 600, height: 400 }, airflow: 1_200 }

// The sample runs' SA-01 differs from this only in what it serves.
pub const office_run: Design = Design {
  tag: "SA-01",
  serves: "Open office",
  fan: "AHU-1",
  duct: main_duct,
  allowance: 40,
}

// This uses 14.8 Pa, and stays inside the drawn duct.
pub const flat_250_for_2m: Proposal = Proposal {
  change: Change { section: Section { width: 600, height: 250 }, length: 2_000 },
}

// This uses 6.2 Pa, and stays inside it too.
pub const flat_350: Proposal = Proposal {
  change: Change { section: Section { width: 600, height: 350 }, length: 1_000 },
}

// Each bend uses 4.5 Pa, and takes up new space.
pub fn bends(count: Int) -> Proposal {
  Proposal { change: Change { section: main_duct.section, bends_90: count }, obstacle: :pipe }
}

// A meter of straight duct. 600 × 250 uses 13.2 Pa, 600 × 200 uses 21.4, and 650 × 350 uses 5.3.
pub fn sized(width: Int, height: Int) -> Change { Change { section: Section { width, height } } }

pub fn by(signer_id: Str) -> Signature { Signature { signer_id, at: Moment.epoch() } }

// A PNG of one pixel.
pub fn tiny_png() -> List<u8> {
  encoded = "iVBORw0KGgoAAAANSUhEUgAAAAEAAAABCAYAAAAfFcSJAAAADUlEQVR42mNkYPhfDwAChwGA60e6kgAAAABJRU5ErkJggg=="
  codec.from_base64(encoded) else panic("that's base 64")
}
