// The fitter's form, through the page.
import test_tabs { css }
import server/scenarios { wait }
import ./crew { Crew }
import ./fixtures { bends, flat_250_for_2m }
import ./main { play }
import ./tabs { press_times, says }

with scenarios, test_tabs

test "a fitter asks for a flatter section without typing, and sees it beside earlier changes" {
  play(() => {
    site = Crew()
    _ = site.get_approved(bends(2))
    tab = site.finn.open_tab("/ask")
    tab.click("SA-01, Open office")
    expect tab.is_disabled("Send to the designer")
    press_times(tab, "Height: less", 3)
    press_times(tab, "Length at new size: more", 2)
    expect tab.texts(css(".figures dd")) == ["9.0 Pa", "14.8 Pa", "16.2 Pa"]
    expect tab.has_text(css(".route"), "only the designer signs")
    tab.click("Send to the designer")
    expect says(tab, ["Don't build yet", "It's with Dana, as ventilation designer."])
    expect site.look_at(2).proposal == flat_250_for_2m
  })
}

test "each control sets its own dimension" {
  play(() => {
    site = Crew()
    tab = site.finn.open_tab("/ask/{site.run_id}")
    press_times(tab, "Height: less", 3)
    tab.click("Widen to 1000 to use less pressure")
    expect tab.has_text(css(".route"), "then the site coordinator")
    tab.click("Width: less")
    press_times(tab, "45° bends: more", 2)
    tab.click("90° bends: more")
    press_times(tab, "Added length: more", 3)
    tab.click("Cable tray")
    tab.type("Where is it? (optional)", "by the stairs")
    tab.click("Send to the designer")
    expect tab.is_visible("Cable tray, by the stairs")
    expect tab.texts(css(".dimensions dd")).join("; ")
      == "950 wide × 250 high; 600 wide × 400 high; 1000 mm; 5.0 → 5.1 m/s; 2; 1; 1500 mm"
  })
}

test "the form warns of a change that's over, and stops at a size that can't be made" {
  play(() => {
    site = Crew()
    _ = site.get_approved(flat_250_for_2m)
    tab = site.finn.open_tab("/ask/{site.run_id}")
    press_times(tab, "90° bends: more", 8)
    expect tab.is_disabled("90° bends: more") and tab.is_visible("Over by")
    expect tab.texts(css(".figures dd")) == ["14.8 Pa", "36.0 Pa", "10.8 Pa"]
    expect tab.has_text(css(".notice"), "more than this run has left")
    tab.type("Height", "25")
    tab.click("Send to the designer")
    expect tab.is_visible("Enter a size from 100 to 3,000 mm.")
  })
}

test "the buttons and the gauge go on working while another field is blank" {
  play(() => {
    site = Crew()
    tab = site.finn.open_tab("/ask/{site.run_id}")
    tab.type("Added length", "")
    tab.type("Height", "250")
    tab.click("Height: more")
    press_times(tab, "90° bends: more", 3)
    expect (tab.value("Height"), tab.value("90° bends")) == ("300", "3")

    // That's 8 for the change of size, 0.8 for friction, and 8 for each bend.
    expect tab.texts(css(".figures dd"))[1] == "32.8 Pa"
    tab.click("Send to the designer")
    expect tab.is_focused("Added length") and site.ask(flat_250_for_2m) == 1
  })
}

test "a size that's typed past its limit leaves the drawing at the last one that fitted" {
  play(() => {
    site = Crew()
    tab = site.finn.open_tab("/ask/{site.run_id}")
    tab.type("Height", "99999")
    expect tab.attribute(css("rect.wanted"), "height") == "999"
  })
}

const dimensions: List<Text> = [
  "Height", "Width", "Length at new size", "45° bends", "90° bends", "Added length",
]

test "a field that's blank or wrong makes no difference to the others" {
  set_time_limit(5m)
  play(() => {
    site = Crew()
    address = "/requests/{site.ask(flat_250_for_2m)}/alter"
    (clean, spoiled) = (site.finn.open_tab(address), site.finn.open_tab(address))
    bad_field = dimensions[each(0..dimensions.size)]
    spoiled.type(bad_field, each("", "-1"))
    for field in dimensions.filter(label => label != bad_field) {
      for button in ["more", "more", "more", "less"] {
        for tab in [clean, spoiled] { tab.click("{field}: {button}") }
        expect spoiled.value(field) == clean.value(field)
        expect spoiled.texts(css(".figures dd")) == clean.texts(css(".figures dd"))

        // It stops the form, so it has to stay where he can mend it.
        expect spoiled.is_visible("{bad_field}: more")
      }
    }
  })
}

test "a half-made request survives a reload, and is sent once whatever the network does" {
  play(() => {
    site = Crew()
    tab = site.finn.open_tab("/ask/{site.run_id}")
    press_times(tab, "90° bends: more", 2)
    wait(2s)
    tab.reload()
    expect tab.value("90° bends") == "2"
    tab.set_network(each(:lost_request(1), :lost_reply(1), :repeat(5s)))
    tab.click("Send to the designer")
    wait(45s)
    expect tab.address() == "/requests/1" and site.ask(flat_250_for_2m) == 2
    tab.visit("/ask/{site.run_id}")
    expect tab.value("90° bends") == "0"
  })
}

test "with no signal, the fitter is told that it wasn't sent, and keeps his sizes" {
  play(() => {
    site = Crew()
    tab = site.finn.open_tab("/ask/{site.run_id}")
    tab.set_network(:offline)
    press_times(tab, "90° bends: more", 2)
    tab.click("Send to the designer")
    wait(1m)
    expect tab.has_text(css("body"), "can't be reached") and tab.value("90° bends") == "2"
    tab.set_network(:ok)
    tab.click("Send to the designer")
    expect tab.address() == "/requests/1"
  })
}

test "a fitter is stopped once if his request is approved while he's altering it" {
  play(() => {
    site = Crew()
    tab = site.finn.open_tab("/requests/{site.ask(flat_250_for_2m)}/alter")
    tab.click("Height: more")
    site.dana.send(site.approving(1))
    wait(5s)
    expect tab.has_text(css(".notice"), "clears the signatures")
    expect tab.texts(css(".figures dd"))[0] == "0.0 Pa"  // It isn't counted against itself.
    tab.click("Send to the designer")
    tab.click("Alter it")
    expect tab.has_text(css("body"), "has changed since") and site.look_at(1).stage is :approved
    tab.click("Send to the designer")
    tab.click("Alter it")
    expect tab.is_visible("Don't build yet")
    expect site.look_at(1).proposal.change.section.height == 300
  })
}

test "trying a size and putting it back isn't an alteration" {
  play(() => {
    site = Crew()
    site.dana.send(site.approving(site.ask(bends(2))))
    tab = site.finn.open_tab("/requests/1/alter")
    for button in ["Height: less", "Length at new size: more", "Height: more"] { tab.click(button) }
    tab.click("Send to the designer")
    expect site.look_at(1).stage is :with_coordinator
    expect tab.is_visible("You haven't altered anything yet.")
  })
}
