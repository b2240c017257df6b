import test_tabs { open_tab }
import server/scenarios
import ./account { join_by_form, signed_in }
import ./crew { Crew, office }
import ./main { play }

test "a new site has no runs, and a sign-out clears every tab" with scenarios, test_tabs {
  play(() => {
    tab = open_tab("/")
    join_by_form(tab, "ann")
    expect tab.is_visible("There are no runs yet.")
    open_tab("/account").click("Sign out")
    expect tab.is_visible("Sign in") and not tab.is_visible("There are no runs yet.")
  })
}

test "only an admin loads the sample runs, and only on a site that has none" with scenarios {
  play(() => {
    (site, admin) = (Crew(), signed_in("admin"))
    expect admin.send(Server.runs.load_samples()) fails e and e.message.contains("already has runs")
    admin.send(Server.runs.remove(site.run_id, Seen.of(office)))
    expect site.dana.send(Server.runs.load_samples()) fails e and e.kind is :forbidden
    admin.send(Server.runs.load_samples())
    expect site.finn.send(Server.runs.list()).map(listed => listed.design.tag).join(" ")
      == "EA-01 EA-02 RA-01 SA-01 SA-02 SA-03"
  })
}

test "only a designer changes a run, and a fitter or a coordinator can't add or remove one"
    with scenarios {
  play(() => {
    site = Crew()
    raising = Server.runs.revise(site.run_id, Edit.of(office, Design { ..office, allowance: 90 }))
    expect signed_in("admin").send(raising) fails e and e.kind is :forbidden
    for person in [site.finn, site.cole] {
      expect person.send(raising) fails e and e.kind is :forbidden
      expect person.send(Server.runs.add(Design { ..office, tag: "X" })) fails e
        and e.kind is :forbidden
      expect person.send(Server.runs.remove(site.run_id, Seen.of(office))) fails e
        and e.kind is :forbidden
    }

    expect site.dana.send(raising).allowance == 90
  })
}

test "no two runs have tags that look alike" with scenarios {
  play(() => {
    expect Crew().dana.send(Server.runs.add(Design { ..office, tag: " sa-01" })) fails e
      and e.message == "SA-01 is already the tag for Open office."
  })
}
