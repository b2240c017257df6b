// The form in which a fitter describes a change, and watches what it would use. form_basis.stet
// follows one from its opening, through a reload, to Send.
import calls { Seen }
import drafts
import editing { Draft }
import json { Json }
import widgets/dialog
import ../../share/budget { Budget }
import ../../share/duct { Change, Duct, Pascals, Section }
import ../../share/estimate
import ../../share/proposal { Proposal }
import ./change_details { Breakdown }
import ./change_fields { ObstacleFields, RouteFields, SizeFields }
import ./form_basis { Sheet, begun_on }
import ./gauge { Competition, Gauge, Reading, ReportGauge }

pub type Purpose = asking | altering(is_approved: Bool) | reporting(approved: Pascals)

fn Purpose.is_report(self) -> Bool { self is :reporting(_) }

pub data Filled<T> { seen: Seen<T>, proposal: Proposal }

// `basis` is the run's drawing or the request's version, as it is now. `children` is drawn just
// above the button that sends it. A duct that's already built goes to `on.report`, in place of
// `on.send`.
pub view ChangeForm<T: Json + Copy + Owned + Equal>(
  basis: T,
  drawn: Duct,
  budget: Budget,
  start: Proposal,
  children: view(),
  purpose: Purpose,
  on.send: Filled<T>,
  on.report: Filled<T>,
  on.cancel,
) {
  live begun = begun_on(basis, start, purpose.is_report())

  // allow(unchecked-edit): An alteration is sent with a Seen of the request, which catches any change.
  var draft = Draft.of(Sheet { proposal: @begun.unedited })

  live valid = last_valid(@draft.proposal.change, @begun.unedited.change)
  live change = @valid.change
  live cost = estimate.cost(drawn, @change)
  live reading = if purpose is :reporting(approved) {
    Reading { budget, approved, extra: max(@cost - approved, 0) }
  } else {
    Reading { budget, asked: @cost }
  }

  task follow_draft {
    restart on @draft, @change, @begun.seen.value

    @begun.follow(edit @draft, @change)
  }

  // Returns whether it was sent. `already_built` comes from the button of that name.
  fn send(sheet: Sheet, already_built: Bool = false) -> Bool {
    filled = Filled { seen: @begun.seen, proposal: sheet.proposal }
    if purpose.is_report() or already_built {
      if not await confirm_built(sheet.proposal.change.summary(drawn.section)) { return false }
      await on.report(filled)
    } else {
      if purpose is :altering(true) and not await confirm_unbuilt() { return false }
      await on.send(filled)
    }

    true
  }

  <form
    class="change-form"
    edits={edit @draft}
    key={1}
    on.reset={@begun.forget()}
    on.submit={
      is_sent = await send(form) catch error {
        @begun.count_if_stop(error)
        fail error
      }

      if is_sent { form.reset() }
    }
  >
    <div class="stack">
      // A phone may drop the tab while its owner is busy with the tape measure.
      <drafts.Autosave name="change"/>
      <SizeFields
        drawn={drawn.section}
        change={@change}
        is_built={purpose.is_report()}
        draft={edit @draft.proposal.change}
      />
      <RouteFields change={@change} draft={edit @draft.proposal.change}/>
      if not purpose.is_report() { <ObstacleFields draft={edit @draft.proposal}/> }
    </div>
    <div class="outcome">
      <div class="card pinned">
        if purpose.is_report() {
          <ReportGauge reading={@reading} cost={@cost}/>
        } else {
          <Gauge reading={@reading}/>
        }
      </div>
      <div class="card stack">
        <Breakdown drawn={drawn} change={@change}/>
        if not purpose.is_report() { <Competition budget={budget} cost={@cost}/> }
        <p class="route">{who_signs(drawn.section, @change)}</p>
        if @reading.over() > 0 and @reading.asked + @reading.extra > 0 {
          <p class="notice tone-stop">
            "That's more than this run has left. You can send it, but nobody can sign it unless the designer raises the allowance."
          </p>
        }
        children()
        <button class="primary large" disabled={@cost == 0}>"Send to the designer"</button>
        if purpose is :asking {
          <button class="large" disabled={@cost == 0} name="already_built" value="true">
            "Already built"
          </button>
        }
        <button
          type="button"
          class="large"
          on.click={
            form.reset()
            on.cancel()
          }
        >
          "Cancel"
        </button>
      </div>
    </div>
  </form>
}

fn confirm_unbuilt() -> Bool {
  await dialog.confirm(
    "Alter an approved change?",
    "Its pressure goes back to the run. So if it's been built, keep it and press “Built differently”.",
    accept: "Alter it",
    decline: "Keep it",
    is_destructive: true,
  )
}

fn confirm_built(sizes: Str) -> Bool {
  await dialog.confirm(
    "Is it built like this?",
    "You're reporting {sizes}. The report stays open until it's signed, or the duct is put right.",
    accept: "Report it",
    decline: "Go back",
  )
}

// A number that's half typed keeps its last value, so the gauge holds still. The others don't wait
// for it.
helper last_valid(draft: Draft<Change>, start: Change) {
  live width = calls.keep_previous(draft.section.width.value())
  live height = calls.keep_previous(draft.section.height.value())
  live length = calls.keep_previous(draft.length.value())
  live bends_45 = calls.keep_previous(draft.bends_45.value())
  live bends_90 = calls.keep_previous(draft.bends_90.value())
  live added_length = calls.keep_previous(draft.added_length.value())
  pub live change = Change {
    section: Section {
      width: @width.value else start.section.width,
      height: @height.value else start.section.height,
    },
    length: @length.value else start.length,
    bends_45: @bends_45.value else start.bends_45,
    bends_90: @bends_90.value else start.bends_90,
    added_length: @added_length.value else start.added_length,
  }
}

fn who_signs(drawn: Section, change: Change) -> Literal {
  if not change.departs_from(drawn) {
    "Change a size or add a bend to begin."
  } else if change.takes_new_space(drawn) {
    "This takes up new space, so the designer signs and then the site coordinator."
  } else {
    "This stays inside the drawn duct, so only the designer signs."
  }
}
