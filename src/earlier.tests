// Scenes on data that an earlier release saved.
import calls { Seen }
import test_tabs { css }
import server/members
import server/rules
import server/saved_state
import server/scenarios
import server/store
import ../share/roles { Role }
import ./account { signed_in }
import ./crew { Crew }
import ./fixtures { by, flat_350, main_duct, office_run, sized }
import ./history { Entry }
import ./main { scene_settings }
import ./request { Request }
import ./requesting
import ./run { Design, Revision, RunV1 }
import ./runs
import ./state { RequestIndexes, UserName }

with scenarios, test_tabs

// That release's tables, without the rules that would refuse its rows today.
data Earlier {
  names: store.Table<Text, UserName> = store.Table(),
  runs: store.Table<Text, RunV1> = store.Table(),
  requests: store.Table<Int, Request, store.InMemory, RequestIndexes> = store.Table(),
  history: store.Table<(Int, Text), Entry> = store.Table(),
}

Earlier is store.Tables

Earlier is saved_state.Stored {
  keeps_members = true
  keeps_jobs = true
  keeps_files = true

  fn rules(_before: Earlier, _after: Earlier, edit _tx: saved_state.Tx) {}
}

const earlier = saved_state.Database<Earlier>.new()

const twin: Design = Design { ..office_run, tag: "SA -01" }

fn save_as_earlier_release() {
  with saved_state.Store = earlier.open(state.store_options) {
    password = members.hash_password("a-password", earlier)
    earlier.change(rules.no_caller(), (db, tx) => {
      finn = add_person(edit db, edit tx, "Finn", :fitter, password)
      dana = add_person(edit db, edit tx, "Dana", :designer, password)
      _ = add_person(edit db, edit tx, "Cole", :coordinator, password)
      revisions: List<Revision> = [
        Revision { designer_id: dana, at: tx.now - 48h, from: 30, to: 50 },
        Revision { designer_id: dana, at: tx.now - 24h, from: 50, to: 40 },
      ]

      db.runs.insert("first", RunV1 { design: office_run, revisions })
      sent = Request("first", finn, main_duct, flat_350)
      add_request(edit db, edit tx, 1, Request { ..sent, cost: 6.0 })
      add_request(edit db, edit tx, 2, sent)

      db.runs.insert("twin", RunV1 { design: twin })
      add_request(edit db, edit tx, 3, Request { ..sent, run_id: "twin" })

      ada = add_person(edit db, edit tx, "Ada", :admin, password)
      add_request(edit db, edit tx, 4, Request { ..sent, outcome: :withdrawn })
      db.history.insert((4, tx.new_id()), Entry { actor_id: ada, at: tx.now, event: :withdrawn })

      db.runs.insert("built", RunV1 { design: Design { ..office_run, tag: "SA-03" }, used: 6.2 })
      built = Request { ..sent, run_id: "built", designer: by(dana), outcome: :built }
      add_request(edit db, edit tx, 5, built)
    })
  }
}

fn run_earlier_release(_program: Str) -> u8 {
  save_as_earlier_release() catch e { panic("{e}") }
  0
}

fn add_person(
  edit db: Earlier,
  edit tx: saved_state.Tx,
  name: Str,
  role: Role,
  password: members.PasswordHash,
) -> Text {
  id = members.add_account(edit tx, "{name.lower_ascii()}@example.com", password, earlier).id
  members.set_role(edit tx, id, role.rank, members.allowed_by_app(), earlier)
  db.names.insert(id, name)
  id
}

fn add_request(edit db: Earlier, edit tx: saved_state.Tx, number: Int, saved: Request) {
  sent = Entry {
    actor_id: saved.requester_id,
    at: tx.now,
    event: :sent(saved.proposal, saved.cost),
  }

  db.requests.insert(number, saved)
  db.history.insert((number, tx.new_id()), sent)
}

fn play_after_upgrade(scene: fn(Crew)) {
  scenarios.run(
    main.main,
    autostart: false,
    settings: scene_settings(),
    other_programs: run_earlier_release,
    () => {
      expect scenarios.run_command("", program: "earlier").exit_code == 0
      scenarios.start([])
      scene(Crew {
        finn: signed_in("finn"),
        dana: signed_in("dana"),
        cole: signed_in("cole"),
        run_id: "first",
      })
    },
  )
}

test "an earlier run keeps its changes of allowance, and its record goes on from them" {
  play_after_upgrade(site => {
    _ = site.revise(Design { ..office_run, serves: "Studio" })
    expect site.record() == [
      "Dana changed the allowance from 30.0 to 50.0 Pa on Feb 27, 2027.",
      "Dana changed the allowance from 50.0 to 40.0 Pa on Feb 28, 2027.",
      "Dana changed what it serves from “Open office” to “Studio” on Mar 1, 2027.",
    ]
  })
}

test "a request's screen says that it keeps its pressure, just when today's estimate differs" {
  play_after_upgrade(site => {
    tab = site.finn.open_tab("/requests/1")
    expect tab.texts(css(".figures dd")) == ["0.0 Pa", "6.0 Pa", "34.0 Pa"]
    expect tab.is_visible(
      "It keeps the 6.0 Pa that it was sent with. These parts are today's estimate."
    )
    tab.visit("/requests/2")
    expect tab.texts(css(".figures dd")) == ["0.0 Pa", "6.2 Pa", "33.8 Pa"]
    expect not tab.has_text(css("main"), "that it was sent with")
  })
}

test "earlier runs that share a tag take requests and edits, and don't say who added them" {
  play_after_upgrade(crew => {
    design = each(office_run, twin)
    site = crew.at(design.tag)
    expect site.revise(Design { ..design, allowance: 45 }).allowance == 45
    record = site.record()
    expect record.last() == "Dana changed the allowance from 40.0 to 45.0 Pa on Mar 1, 2027."
    expect not record.any(entry => entry.contains("added"))

    number =
      site.finn.send(Server.requesting.send(site.run_id, Seen.of(design.drawing()), flat_350))
    site.dana.send(site.approving(number))
    expect site.look_at(number).tag == design.tag and site.left() == 38.8
    expect site.dana.send(Server.runs.add(Design { ..office_run, tag: "SA- 01" })) fails e
      and e.message.contains("already the tag")
  })
}

test "an earlier withdrawal by an admin needs no Got it" {
  play_after_upgrade(site => {
    tab = site.finn.open_tab("/")
    expect site.look_at(4).stage is :withdrawn and not tab.is_visible("Got it")
    expect tab.texts(css(".tile-top span")) == ["Request 3", "Request 2", "Request 1"]
  })
}

test "an earlier built change has nothing held, and a smaller report frees pressure once it's signed" {
  play_after_upgrade(crew => {
    site = crew.at("SA-03")
    expect site.totals() == (6.2, 0, 33.8)
    site.report(5, sized(650, 350))
    expect site.totals() == (6.2, 0, 33.8)
    expect site.cole.send(site.approving(5)) fails e and e.message.contains("designer first")
    site.dana.send(site.approving(5))
    expect site.totals() == (6.2, 0, 33.8)
    site.cole.send(site.approving(5))
    expect site.totals() == (5.3, 0, 34.7)
  })
}
