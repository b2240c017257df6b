// Every request, in a table to search, sort and filter.
import extra/data_table { FilterOption, column }
import ../../share/stage { Stage }
import ../../src/register { Line }
import ./layout { Shell }

view RegisterScreen() at "/register" in Shell {
  live lines = await Server.register.all()

  <title>"Register"</title>
  <hgroup><h1>"Register"</h1><p>"Every change that has been asked for on this site."</p></hgroup>
  <RequestTable lines={@lines} is_one_run={false}/>
}

pub view RequestTable(lines: List<Line>, is_one_run: Bool) {
  live stages = Stage.all.map(it => FilterOption { value: it.name, label: it.title })
  live columns = [
    column("number", "Request"),
    column("tag", "Run", filter: not is_one_run, hidden: is_one_run),
    column("change", "Change", sortable: false, cell_class: "wrap", also_shows: [
      "approved", "reason",
    ]),
    column("requester", "Asked by"),
    column("stage", "Status", options: @stages, cell_class: "card-top"),
    column("cost", "Estimate"),
    column("used", "Taken"),
    column("held", "Held"),
  ]
  live table = data_table.table(lines, line => "{line.number}", @columns, default_sort: "-number")

  <div class="card">
    <data_table.DataTable
      table={@table}
      label="Requests"
      empty="Nobody has asked for a change yet."
    >
      view cell(line, field) {
        match field {
          "number" => <a
            class="row-link"
            href="/requests/{line.number}"
            aria-label="Request {line.number}"
          >
            "{line.number}"
          </a>
          "change" => <div>
            <p>{line.change}</p>
            if line.approved is some(approved) { <p class="muted">"Approved: {approved}"</p> }
            <p class="muted">{line.reason}</p>
          </div>
          "stage" => <span class="badge {badge_tone(line.stage)}">{line.stage.title}</span>
          "cost" => <span class="cost">"{line.cost} Pa"</span>
          "used" => <b class="used">"{line.used} Pa"</b>
          "held" => <b class="held">"{line.held} Pa"</b>
          else => "{@table.cell_text(line, field)}"
        }
      }
    </data_table.DataTable>
  </div>
}

// The register can't tell whether it's up to date, so it leaves green to the banner.
table badge_tone(stage: Stage) -> Literal {
  :with_designer or :with_coordinator               => "tone-wait"
  :report_with_designer or :report_with_coordinator => "tone-wait"
  :approved                                         => "tone-signed"
  :refused or :rework                               => "tone-stop"
  :built or :withdrawn                              => "tone-closed"
}
