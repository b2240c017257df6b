// The site's runs.
import server/backend { User }
import ../share/duct { Pascals }
import ./run { Design }
import ./state { State }

pub data ListedRun { key id: Text, design: Design, left: Pascals }

export query list(_: User, db: State) -> List<ListedRun> {
  runs = db.runs.all().map(row => {
    saved = row.value()
    ListedRun { id: row.key(), design: saved.design, left: saved.design.allowance - saved.used }
  })

  runs.sorted_by(listed => listed.design.tag)
}
