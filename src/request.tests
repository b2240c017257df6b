import ../share/duct { Change, Section }

// Other files' tests use these too. Their costs are worked out in share/estimate.tests.
pub const main_duct = Duct { section: Section { width: 600, height: 400 }, airflow: 1_200 }

// This uses 14.8 Pa, and stays inside the drawn duct.
pub const flat_250_for_2m: Proposal = Proposal {
  change: Change { section: Section { width: 600, height: 250 }, length: 2_000 },
}

// This uses 6.2 Pa, and stays inside it too.
pub const flat_350: Proposal = Proposal {
  change: Change { section: Section { width: 600, height: 350 }, length: 1_000 },
}

// Each bend uses 4.5 Pa, and takes up new space.
pub fn bends(count: Int) -> Proposal {
  Proposal { change: Change { section: main_duct.section, bends_90: count }, obstacle: :pipe }
}

// A meter of straight duct. 600 × 250 uses 13.2 Pa, 600 × 200 uses 21.4, and 650 × 350 uses 5.3.
pub fn sized(width: Int, height: Int) -> Change { Change { section: Section { width, height } } }

pub fn by(signer_id: Str) -> Signature { Signature { signer_id, at: Moment.epoch() } }

fn asking_for(proposal: Proposal) -> Request { Request("run", "finn", main_duct, proposal) }

test "a change inside the drawn duct needs only the designer" {
  request = asking_for(flat_250_for_2m)
  expect request.stage() is :with_designer and request.pressure_used() == 0
  approved = request.signed(by("dana"))
  expect approved.stage() is :approved and approved.pressure_used() == 14.8
}

test "a wider, taller, bent or longer duct goes on to the coordinator" {
  change = each(
    Change { section: Section { width: 601, height: 250 } },
    Change { section: Section { width: 500, height: 401 } },
    Change { section: main_duct.section, bends_45: 1 },
    Change { section: main_duct.section, bends_90: 1 },
    Change { section: main_duct.section, added_length: 1 },
  )

  request = asking_for(Proposal { change }).signed(by("dana"))
  expect request.stage() is :with_coordinator and request.pressure_used() == 0
  expect request.signed(by("cole")).stage() is :approved
}

test "altering an approved request clears both signatures, and estimates it again" {
  altered = asking_for(bends(2)).signed(by("dana")).signed(by("cole")).altered(bends(4))
  expect altered.designer is none and altered.coordinator is none
  expect altered.cost == 18.0 and altered.revision == 2
}
