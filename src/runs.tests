import test_tabs { css, open_tab }
import server/scenarios { wait }
import ./account { join_by_form, signed_in }
import ./crew { Crew }
import ./fixtures { bends, flat_250_for_2m, flat_350, office_run }
import ./main { play }
import ./requesting

test "a new site has no runs, and a sign-out clears every tab" with scenarios, test_tabs {
  play(() => {
    tab = open_tab("/runs")
    join_by_form(tab, "ann")
    expect tab.is_visible("There are no runs yet.")
    open_tab("/account").click("Sign out")
    expect tab.is_visible("Sign in") and not tab.is_visible("There are no runs yet.")
  })
}

test "only an admin loads the sample runs, and only on a site that has none" with scenarios {
  play(() => {
    (site, admin) = (Crew(), signed_in("admin"))
    expect admin.send(Server.runs.load_samples()) fails e and e.message.contains("already has runs")
    site.dana.send(Server.runs.remove(site.run_id, Seen.of(office_run)))
    expect site.dana.send(Server.runs.load_samples()) fails e and e.kind is :forbidden
    admin.send(Server.runs.load_samples())
    expect site.finn.send(Server.runs.list()).map(listed => listed.design.tag).join(" ")
      == "EA-01 EA-02 RA-01 SA-01 SA-02 SA-03"
  })
}

test "only a designer changes a run, and a fitter or a coordinator can't add or remove one"
    with scenarios {
  play(() => {
    site = Crew()
    raising =
      Server.runs.revise(site.run_id, Edit.of(office_run, Design { ..office_run, allowance: 90 }))
    expect signed_in("admin").send(raising) fails e and e.kind is :forbidden
    for person in [site.finn, site.cole] {
      expect person.send(raising) fails e and e.kind is :forbidden
      expect person.send(Server.runs.add(Design { ..office_run, tag: "X" })) fails e
        and e.kind is :forbidden
      expect person.send(Server.runs.remove(site.run_id, Seen.of(office_run))) fails e
        and e.kind is :forbidden
    }

    expect site.dana.send(raising).allowance == 90
  })
}

test "no two runs have tags that look alike" with scenarios {
  play(() => {
    site = Crew()
    expect site.dana.send(Server.runs.add(Design { ..office_run, tag: " sa-01" })) fails e
      and e.message == "SA-01 is already the tag for Open office."
    _ = site.dana.send(Server.runs.add(Design { ..office_run, tag: "SA-02", serves: "Studio" }))
    expect site.revise(Design { ..office_run, tag: "sa-02" }) fails e
      and e.message == "SA-02 is already the tag for Studio."
  })
}

test "a space, a dash or an invisible character doesn't make a new tag" with scenarios {
  play(() => {
    site = Crew.on_samples().at("SA-02")
    refusal = "SA-01 is already the tag for Level 4 open office."
    for tag in ["SA -01", "sa\u{2013}01", "SA\u{2212}01", "SA-\u{200b}01"] {
      twin = Design { ..site.design(), tag }
      expect site.dana.send(Server.runs.add(twin)) fails e and e.message == refusal
      expect site.revise(twin) fails e and e.message == refusal
    }

    for tag in ["SA-1.1", "SA-11"] {
      _ = site.dana.send(Server.runs.add(Design { ..office_run, tag }))
    }

    expect site.revise(Design { ..site.design(), tag: "sa -02" }).tag == "sa -02"
  })
}

test "a run's tag and fan are fixed by its first request, even once that's withdrawn"
    with scenarios {
  play(() => {
    site = Crew.on_samples()
    (saved, number) = (site.design(), site.get_approved(flat_350))
    moved = each(
      Design { ..saved, tag: "SA-09" },
      Design { ..saved, tag: "sa-01" },
      Design { ..saved, fan: "AHU-2" },
    )
    expect site.revise(moved) fails e and e.message.contains("are fixed")
    site.finn.send(Server.requesting.withdraw(site.seen(number)))
    expect site.revise(moved) fails e and e.message.contains("are fixed")
    expect site.design() == saved

    unused = site.at("SA-02")
    expect unused.revise(Design { ..unused.design(), tag: "SA-09", fan: "AHU-2" }).tag == "SA-09"
  })
}

// ## Through the page

test "a run shows what its approved changes have taken, and what's waiting"
    with scenarios, test_tabs {
  play(() => {
    site = Crew()
    (_, _, _) =
      (site.get_approved(flat_250_for_2m), site.get_approved(bends(2)), site.ask(bends(1)))
    site.dana.send(site.refusing(site.ask(bends(3))))
    tab = site.finn.open_tab("/runs")
    expect tab.texts(css(".spare")) == ["16.2 Pa left of 40.0"] and tab.count(css(".taken")) == 2
    expect not tab.is_visible("Add a run")
    tab.click("SA-01, Open office")
    expect tab.texts(css(".figures dd")) == ["40.0 Pa", "23.8 Pa", "16.2 Pa"]
    expect tab.has_text(css(".waiting"), "another 4.5 Pa") and not tab.is_visible("Edit run")
  })
}

test "a designer adds a run, raises its allowance on the record, and removes it"
    with scenarios, test_tabs {
  play(() => {
    tab = Crew().dana.open_tab("/runs")
    tab.click("Add a run")
    for (label, text) in [
      ("Tag", "EA-07"), ("Fan", "EF-1"), ("What it serves", "Kitchen"), ("Width (mm)", "50"),
      ("Height (mm)", "400"), ("Airflow (L/s)", "1500"), ("Spare fan pressure (Pa)", "12.5"),
    ] {
      tab.type(label, text)
    }

    tab.click("Add run")
    expect tab.is_visible("Enter a size from 100 to 3,000 mm.")
    tab.type("Width (mm)", "500")
    tab.click("Add run")
    expect tab.is_visible("500 × 400 mm from EF-1, carrying 1,500 L/s at 7.5 m/s")

    tab.click("Edit run")
    tab.type("Spare fan pressure (Pa)", "20")
    tab.click("Save")
    expect tab.texts(css(".revision")) == [
      "Dana added it with 12.5 Pa on Mar 1, 2027.",
      "Dana changed the allowance from 12.5 to 20.0 Pa on Mar 1, 2027.",
    ]
    tab.click("Remove run")
    tab.click("Remove it")
    expect tab.texts(css(".tile h2")) == ["SA-01"]
  })
}

test "a first request doesn't leave anything that can't be saved locked in the designer's form"
    with scenarios, test_tabs {
  play(() => {
    site = Crew()
    tab = site.dana.open_tab("/runs/{site.run_id}/edit")
    (field, drawn) = each(
      ("Tag", "SA-01"),
      ("Fan", "AHU-1"),
      ("Width (mm)", "600"),
      ("Height (mm)", "400"),
      ("Airflow (L/s)", "1200"),
    )
    tab.type(field, "700")
    tab.type("Spare fan pressure (Pa)", "50")
    _ = site.ask(flat_250_for_2m)
    wait(3s)
    expect tab.is_disabled(field) and tab.value(field) == drawn
    expect tab.is_visible("The tag, fan, size and airflow are fixed, since this run has requests.")
    tab.click("Save")
    expect site.left() == 50
  })
}

test "a fitter is stopped once if his run gets another tag or fan while he's asking"
    with scenarios, test_tabs {
  play(() => {
    site = Crew()
    tab = site.finn.open_tab("/ask/{site.run_id}")
    tab.click("Height: less")
    moved = site.revise(
      each(Design { ..office_run, tag: "SA-02" }, Design { ..office_run, fan: "AHU-2" })
    )

    // The server stops him if his screen hasn't caught up, and otherwise the page does.
    (delay, reason) = each(
      (0s, Text("It's now {moved.tag}, from {moved.fan}.")),
      (3s, Text("this has changed since you opened it")),
    )
    wait(delay)
    tab.click("Send to the designer")
    expect site.look_at(1) fails e and e.kind is :not_found
    expect tab.screen().contains(reason)
    tab.click("Send to the designer")
    expect site.look_at(1).tag == moved.tag
  })
}

test "one save that corrects what a run serves and raises its allowance puts both on its record"
    with scenarios, test_tabs {
  play(() => {
    site = Crew.on_samples()
    number = site.get_approved(flat_350)
    tab = site.dana.open_tab("/runs/{site.run_id}/edit")
    tab.type("What it serves", "Level 4 east office")
    tab.type("Spare fan pressure (Pa)", "45")
    tab.click("Save")
    expect site.record() == [
      "Admin added it with 40.0 Pa on Mar 1, 2027.",
      "Dana changed what it serves from “Level 4 open office” to “Level 4 east office” on Mar 1, 2027.",
      "Dana changed the allowance from 40.0 to 45.0 Pa on Mar 1, 2027.",
    ]
    expect site.look_at(number).stage is :approved and site.left() == 38.8
  })
}

test "an admin can't remove a run and add it again with another allowance" with scenarios {
  play(() => {
    (site, admin) = (Crew.on_samples().at("EA-01"), signed_in("admin"))
    kitchen = site.design()
    expect admin.send(Server.runs.remove(site.run_id, Seen.of(kitchen))) fails e
      and e.kind is :forbidden
    expect admin.send(Server.runs.add(Design { ..kitchen, tag: "EA-03", allowance: 900 })) fails e
      and e.kind is :forbidden
  })
}

test "only a designer is offered a way to add or remove a run" with scenarios, test_tabs {
  play(() => {
    site = Crew()
    for (person, is_offered) in [
      (site.dana, true),
      (signed_in("admin"), false),
      (site.finn, false),
      (site.cole, false),
    ] {
      tab = person.open_tab("/runs")
      expect tab.is_visible("Add a run") == is_offered
      tab.visit("/runs/{site.run_id}")
      expect tab.is_visible("Remove run") == is_offered
      tab.visit("/runs/new")
      expect tab.is_visible("Add run") == is_offered
    }
  })
}

test "a run's record begins with who added it, when, and its first allowance"
    with scenarios, test_tabs {
  play(() => {
    site = Crew.on_samples()
    wait(24h)
    _ = site.dana.send(Server.runs.add(Design { ..office_run, tag: "EA-03", allowance: 30 }))
    expect site.at("EA-03").record() == ["Dana added it with 30.0 Pa on Mar 2, 2027."]
    expect site.at("EA-01").record() == ["Admin added it with 55.0 Pa on Mar 1, 2027."]
  })
}
