// The buttons on a request's screen.
import test_tabs { BrowserTab, css }
import server/scenarios { becomes_true, wait }
import ../share/proposal { Proposal }
import ./account { signed_in }
import ./crew { Crew }
import ./fixtures { bends, flat_250_for_2m, flat_350, sized, tiny_png }
import ./main { play }
import ./requesting
import ./tabs { buttons, says }

with scenarios, test_tabs

test "a change is approved twice and built, and each person gets just their own buttons" {
  play(() => {
    site = Crew()
    address = "/requests/{site.ask(bends(2))}"
    (finns_tab, danas_tab, coles_tab) =
      (site.finn.open_tab(address), site.dana.open_tab(address), site.cole.open_tab(address))
    expect buttons(finns_tab) == ["Alter", "Withdraw"]
      and buttons(danas_tab) == ["Approve", "Refuse"]
    expect buttons(coles_tab).is_empty()
      and buttons(signed_in("admin").open_tab(address)) == ["Withdraw"]

    danas_tab.click("Approve")
    expect says(coles_tab, ["Your turn", "Finn is waiting for you, as site coordinator."])
    wait(1s)
    coles_tab.click("Approve")
    expect says(finns_tab, ["OK to build", "Signed by Dana and Cole."])
    wait(1s)
    finns_tab.click("Mark as built")
    finns_tab.click("Yes, it's built")
    expect says(finns_tab, ["Built", "Signed by Dana and Cole."])
    expect buttons(finns_tab) == ["Built differently"]
  })
}

test "a refusal needs a reason, and the fitter can alter the request and send it again" {
  play(() => {
    site = Crew()
    danas_tab = site.dana.open_tab("/requests/{site.ask(flat_250_for_2m)}")
    danas_tab.click("Refuse")
    danas_tab.type("Tell Finn why, or what would work", " ")
    danas_tab.click("Refuse it")
    expect danas_tab.is_visible("Write something, in up to 500 characters.")
    danas_tab.type("Tell Finn why, or what would work", "Too noisy. Try 300.")
    danas_tab.click("Refuse it")

    finns_tab = site.finn.open_tab("/requests/1")
    expect says(finns_tab, ["Don't build", "Dana refused it: Too noisy. Try 300."])
    finns_tab.click("Alter")
    finns_tab.click("Height: more")
    finns_tab.click("Send to the designer")
    expect says(danas_tab, ["Your turn", "Finn is waiting for you, as ventilation designer."])
  })
}

test "withdrawing an approved change asks first, and gives its pressure back" {
  play(() => {
    site = Crew()
    tab = site.finn.open_tab("/requests/{site.get_approved(flat_250_for_2m)}")
    tab.click("Withdraw")
    tab.click("Keep it")
    expect tab.texts(css(".figures dd")) == ["0.0 Pa", "14.8 Pa", "25.2 Pa"]
    tab.click("Withdraw")
    tab.click("Withdraw it")
    expect says(tab, ["Don't build", "This request was withdrawn."])
    expect tab.texts(css(".figures dd")) == ["0.0 Pa", "0.0 Pa", "40.0 Pa"]
  })
}

test "Withdraw is stopped by an approval that comes during its question, and then asks about that" {
  play(() => {
    site = Crew.on_samples()
    tab = site.finn.open_tab("/requests/{site.ask(flat_350)}")
    tab.click("Withdraw")
    expect tab.is_visible("It can't be sent again afterward.")
    site.dana.send(site.approving(1))
    wait(each(0s, 5s))  // The page may or may not have had the news.
    tab.click("Withdraw it")
    expect tab.has_text(css("body"), "has changed since")
    expect site.look_at(1).stage is :approved and site.left() == 33.8

    wait(1s)
    tab.click("Withdraw")
    expect tab.is_visible(
      "Only do this if it hasn't been built. Its pressure goes back to the run."
    )
    tab.click("Withdraw it")
    expect site.look_at(1).stage is :withdrawn and site.left() == 40
  })
}

test "altering an approved change asks first, and keeps the new sizes if he says no" {
  play(() => {
    site = Crew()
    tab = site.finn.open_tab("/requests/{site.get_approved(flat_250_for_2m)}/alter")
    tab.click("Height: more")
    tab.click("Send to the designer")
    expect site.left() == 25.2
    tab.click("Keep it")
    expect site.left() == 25.2 and tab.value("Height") == "300"
    tab.click("Send to the designer")
    tab.click("Alter it")
    expect tab.is_visible("Don't build yet") and site.left() == 40
  })
}

// This finds the buttons by itself, so it covers one that's added later.
test "whatever can end an approval first asks whether the change is built" {
  play(() => {
    site = Crew()
    address = "/requests/{site.get_approved(each(flat_250_for_2m, bends(2)))}"
    for person in [copy site.finn, copy site.dana, copy site.cole, signed_in("admin")] {
      tab = person.open_tab(address)
      for button in buttons(tab) {
        tab.visit(address)
        tab.click(button)
        if tab.is_visible("Send to the designer") {
          tab.click("45° bends: more")
          tab.click("Send to the designer")
        }

        expect site.look_at(1).stage is :approved and tab.has_text(css("dialog"), "built")
      }
    }
  })
}

test "Approve is stopped once if the dimensions have changed on the designer's open screen" {
  play(() => {
    site = Crew()
    tab = site.dana.open_tab("/requests/{site.ask(bends(1))}")
    site.finn.send(Server.requesting.alter(site.seen(1), flat_250_for_2m))
    wait(each(0s, 5s))  // The page may or may not have had the news.
    tab.click("Approve")
    expect tab.has_text(css("body"), "has changed since") and site.left() == 40
    tab.click("Approve")
    expect tab.is_visible("OK to build")
  })
}

test "Approve is stopped again by a second alteration" {
  play(() => {
    site = Crew.on_samples()
    tab = site.dana.open_tab("/requests/{site.ask(flat_350)}")
    delay = each(0s, 5s)  // The page may or may not have had the news.
    for height in [300, 250] {
      site.finn.send(Server.requesting.alter(site.seen(1), Proposal { change: sized(600, height) }))
      wait(delay)
      tab.click("Approve")
      expect tab.has_text(css("body"), "has changed since")
      expect site.look_at(1).stage is :with_designer
      wait(1s)
    }

    tab.click("Approve")
    expect site.look_at(1).stage is :approved and site.left() == 26.8
  })
}

test "Approve is stopped once if new dimensions came with the answer to the approver's remark" {
  play(() => {
    site = Crew()
    tab = site.dana.open_tab("/requests/{site.ask(bends(1))}")
    tab.type("Remark", "One bend is fine.")
    site.finn.send(Server.requesting.alter(site.seen(1), flat_250_for_2m))
    tab.click("Post")
    wait(2s)
    tab.click("Approve")
    expect site.left() == 40 and tab.has_text(css("body"), "has changed since")
    tab.click("Approve")
    expect tab.is_visible("OK to build")
  })
}

test "however new dimensions reach an approver's open screen, just their next decision is stopped" {
  play(() => {
    site = Crew()
    (number, is_coordinator) = (site.ask(bends(1)), each(false, true))
    if is_coordinator { site.dana.send(site.approving(number)) }
    tab = (if is_coordinator { site.cole } else { site.dana }).open_tab("/requests/{number}")
    site.finn.send(Server.requesting.alter(site.seen(number), bends(8)))
    if is_coordinator { site.dana.send(site.approving(number)) }
    catch_up(tab, each(:waiting, :remark, :photo, :pocket))

    (before, approves) = (site.look_at(number).stage, each(true, false))
    if not approves {
      tab.click("Refuse")
      tab.type("Tell Finn why, or what would work", "Not there.")
    }

    for is_stopped in [true, false] {
      wait(1s)
      tab.click(if approves { "Approve" } else { "Refuse it" })
      expect (site.look_at(number).stage == before) == is_stopped
    }
  })
}

type Occasion = waiting | remark | photo | pocket

fn catch_up(tab: BrowserTab, occasion: Occasion) {
  match occasion {
    :waiting => {}
    :remark => {
      tab.type("Remark", "Looking now.")
      tab.click("Post")
    }
    :photo => {
      tab.add_file("beam.png", "image/png", tiny_png())
      tab.type(css("input[type=file]"), "beam.png")
    }
    :pocket => {
      tab.hide()
      wait(20m)
      tab.show()
    }
  }

  wait(3s)
}

test "an approver who is overtaken for the last of the pressure is told so" {
  play(() => {
    site = Crew()
    site.dana.send(site.approving(site.ask(bends(6))))
    (coles_tab, danas_tab) = (
      site.cole.open_tab("/requests/1"),
      site.dana.open_tab("/requests/{site.ask(flat_250_for_2m)}"),
    )
    coles_tab.set_network(:late_request(1s))
    coles_tab.click("Approve")
    danas_tab.click("Approve")
    refusal = "This change needs 27.0 Pa, but SA-01 has only 25.2 Pa left."
    expect becomes_true(
      5s,
      () => coles_tab.is_visible(refusal) and coles_tab.is_disabled("Approve"),
    )
  })
}
