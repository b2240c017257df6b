import ../share/duct { Change, Section }
import ./fixtures { bends, by, flat_250_for_2m, main_duct }

fn asking_for(proposal: Proposal) -> Request { Request("run", "finn", main_duct, proposal) }

test "a change inside the drawn duct needs only the designer" {
  request = asking_for(flat_250_for_2m)
  expect request.stage() is :with_designer and request.pressure_used() == 0
  approved = request.signed(by("dana"))
  expect approved.stage() is :approved and approved.pressure_used() == 14.8
}

test "a wider, taller, bent or longer duct goes on to the coordinator" {
  change = each(
    Change { section: Section { width: 601, height: 250 } },
    Change { section: Section { width: 500, height: 401 } },
    Change { section: main_duct.section, bends_45: 1 },
    Change { section: main_duct.section, bends_90: 1 },
    Change { section: main_duct.section, added_length: 1 },
  )

  request = asking_for(Proposal { change }).signed(by("dana"))
  expect request.stage() is :with_coordinator and request.pressure_used() == 0
  expect request.signed(by("cole")).stage() is :approved
}

test "altering an approved request clears both signatures, and estimates it again" {
  altered = asking_for(bends(2)).signed(by("dana")).signed(by("cole")).altered(bends(4))
  expect altered.designer is none and altered.coordinator is none
  expect altered.cost == 18.0 and altered.revision == 2
}
