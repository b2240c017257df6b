// Half-filled forms that an earlier release left on a phone. The text here is what it stored, so it
// doesn't change when the code does.
import test_tabs { BrowserTab, css }
import server/scenarios
import ./account { signed_in }
import ./crew { Crew }
import ./fixtures { flat_350, sized }
import ./main { play }
import ./tabs { press_each }

with scenarios, test_tabs

// Finn opened the report's form for his approved 600 × 350.
const opened = `{"basis":{"number":1,"revision":1,"stage":"approved"},"change":{"section":{"width":600,"height":350},"length":1000,"bends_45":0,"bends_90":0,"added_length":0}}`

// He then lowered the height to 300.
const draft_key = "stet-draft/6ac621df-2d1e-4084-92ee-3dd73748cc75"
const draft = `{"id":"6ac621df-2d1e-4084-92ee-3dd73748cc75","place":"/requests/1/report#change","path":"/requests/1/report","key":"1[]","presets":[],"changes":[[["proposal","change","section","height"],"{\"kind\":\"number\",\"isOptional\":false,\"names\":[],\"parts\":[],\"rowKey\":null,\"hasPassword\":false}",[0,"350","350",null,false,[]],[0,"300","300",null,false,[]]],[["note"],"{\"kind\":\"text\",\"isOptional\":false,\"names\":[],\"parts\":[],\"rowKey\":null,\"hasPassword\":false}",[0,"","",null,false,[]],[0,"{\"basis\":{\"number\":1,\"revision\":1,\"stage\":\"approved\"},\"change\":{\"section\":{\"width\":600,\"height\":300},\"length\":1000,\"bends_45\":0,\"bends_90\":0,\"added_length\":0}}","{\"basis\":{\"number\":1,\"revision\":1,\"stage\":\"approved\"},\"change\":{\"section\":{\"width\":600,\"height\":300},\"length\":1000,\"bends_45\":0,\"bends_90\":0,\"added_length\":0}}",null,false,[]]]],"fields":{"proposal.change.section.height":[{"label":"Height","text":"300"}]},"changedAt":1803891600562}`

// The admin has since reported 650 × 350. That leaves the height alone, since a draft would notice
// a clash there by itself. Returns Finn's tab, which has nothing stored yet.
fn after_admins_report(site: Crew) -> BrowserTab {
  signed_in("admin").send(site.reporting(site.get_approved(flat_350), sized(650, 350)))
  site.finn.open_tab("/runs")
}

fn expect_one_stop(site: Crew, tab: BrowserTab) {
  press_each(tab, ["Send to the designer", "Report it"])
  expect tab.has_text(css("form"), "has changed since")
  expect site.look_at(1).report?.change == sized(650, 350)
  press_each(tab, ["Send to the designer", "Report it"])
  expect site.look_at(1).report?.change == sized(600, 300)
}

test "an earlier release's draft comes back with his own sizes, and with what it was begun on" {
  play(() => {
    site = Crew.on_samples()
    tab = after_admins_report(site)
    tab.store(:unsent, draft_key, draft)
    tab.visit("/requests/1/report")
    expect (tab.value("Width"), tab.value("Height")) == ("600", "300")
    expect_one_stop(site, tab)
  })
}

test "a form that was only opened in an earlier release is the same one after a reload" {
  play(() => {
    site = Crew.on_samples()
    tab = after_admins_report(site)
    tab.visit("/requests/1/report")
    tab.store(:session, "begun /requests/1/report", opened)
    tab.reload()
    tab.click("Height: less")
    expect_one_stop(site, tab)
  })
}
