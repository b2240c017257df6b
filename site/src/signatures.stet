// The two places for a signature, in the order that they're given.
import icons { Icon }
import locale
import ../../share/roles { Role }
import ../../src/requests { Signed, Summary }
import ./latest

// While a report is open, these are the report's.
pub view Signatures(request: Summary) {
  live needs_coordinator = latest.of(request).change.takes_new_space(request.drawn.section)
  live designer = if request.report is some(report) { report.designer } else { request.designer }

  <ol class="signatures">
    <Line role={:designer} signed={@designer} note={unsigned_note(request, :designer)}/>
    <Line
      role={:coordinator}
      signed={if request.report is none { request.coordinator } else { none }}
      note={
        if @needs_coordinator {
          unsigned_note(request, :coordinator)
        } else {
          "Not needed, as it takes no new space"
        }
      }
    />
  </ol>
}

fn unsigned_note(request: Summary, role: Role) -> Literal {
  match request.stage.approver {
    none => "Not signed"
    some(approver) if approver == role => "Has it now"
    some(_) => "Signs next, as it takes new space"
  }
}

view Line(role: Role, signed: Signed?, note: Str) {
  <li class.done={signed is not none}>
    <Icon name={if signed is none { icons.circle_dashed } else { icons.circle_check }}/>
    <div>
      <strong>{role.title}</strong>
      <p>
        if signed is some(signature) {
          "{signature.name}, {locale.date_time(signature.at)}"
        } else {
          {note}
        }
      </p>
    </div>
  </li>
}
