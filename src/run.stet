// A run of duct from a fan to the rooms that it serves.
import calls
import json { Json }
import unicode
import server/store
import ../share/duct { Duct, Pascals }

pub type Tag = Text
  where not it.is_blank() and it.char_count() <= 16, "Enter a tag of up to 16 characters."

// Two tags are the same if they have the same key. It leaves out case, spaces, invisible characters
// and the kind of dash, and nothing else.
pub fn tag_key(tag: Str) -> Text {
  var plain = ""
  for c in tag.chars {
    if not leaves_no_mark(c) {
      plain.push_char(if is_dash(c) { '-' } else { c })
    }
  }

  unicode.name_key(plain)
}

// Unicode's lists miss a blank in Braille, and the controls for annotations and hieroglyphs.
fn leaves_no_mark(c: Char) -> Bool {
  c.is_space()
    or unicode.is_default_ignorable(c)
    or unicode.category(c) is :control
    or c is '\u{2800}' | '\u{fff9}'..='\u{fffb}' | '\u{13430}'..='\u{1343f}'
}

// Unicode puts the minus signs, the hyphen bullet and the swung dash in other categories.
fn is_dash(c: Char) -> Bool {
  is_minus = c is '\u{2212}' | '\u{2d7}' | '\u{2052}' | '\u{207b}' | '\u{208b}' | '\u{2796}'
  unicode.category(c) is :dash_punctuation or is_minus or c is '\u{2043}' | '\u{2053}'
}

pub type Label = Text
  where not it.is_blank() and it.char_count() <= 60, "Enter up to 60 characters."

pub type Allowance = Pascals where 0 <= it <= 1_000, "Enter an allowance from 0 to 1,000 Pa."

// What the designer says about a run. `allowance` is the fan's spare pressure.
pub data Design { tag: Tag, serves: Label, fan: Label, duct: Duct, allowance: Allowance }

// Which duct a request is for. A run's first request fixes all of it.
pub data Drawing is Json { tag: Tag, fan: Label, duct: Duct }

pub fn Design.drawing(self) -> Drawing { Drawing { tag: @tag, fan: @fan, duct: @duct } }

pub type RunEvent =
  | added(allowance: Pascals)
  | changed_allowance(from: Pascals, to: Pascals)
  | changed_serves(from: Label, to: Label)

// These are kept, so that a run can't quietly be given more pressure, or other rooms.
pub data RunEntry { actor_id: Text, at: Moment, event: RunEvent }

// `used` is the pressure that the run's approved changes take, and `held` is the extra that its
// open reports need. `State.invariants` keeps both true, and `used` within the allowance.
pub data Run { design: Design, used: Pascals = 0, held: Pascals = 0, record: List<RunEntry> = [] }

pub fn Run.new(design: Design, actor_id: Str, at: Moment) -> Run {
  Run { design, record: [RunEntry { actor_id, at, event: :added(design.allowance) }] }
}

pub fn Run.left(self) -> Pascals { @design.allowance - @used - @held }

pub fn Run.check_allowance(self, allowance: Pascals) {
  // A run that's over can keep its allowance or be given more, even if that isn't enough.
  claim if @used <= @design.allowance and @held >= 0 {
    succeeds == (allowance >= @design.allowance or allowance >= @used + @held)
  }

  if allowance < @used or allowance < min(@design.allowance, @used + @held) {
    also = if @held > 0 { ", and reports hold another {@held} Pa" } else { "" }
    fail calls.invalid("Approved changes already use {@used} Pa{also}.", field: "allowance")
  }
}

pub fn Run.revised(self, design: Design, designer_id: Str, at: Moment) -> Run {
  var record = copy @record
  if design.serves != @design.serves {
    event = RunEvent.changed_serves(@design.serves, design.serves)
    record.push(RunEntry { actor_id: designer_id, at, event })
  }

  if design.allowance != @design.allowance {
    event = RunEvent.changed_allowance(@design.allowance, design.allowance)
    record.push(RunEntry { actor_id: designer_id, at, event })
  }

  Run { ..self, design, record }
}

pub Run is store.Row {
  version = 2

  fn upgrade(take old: RunV1) -> Run {
    record = old.revisions.map((Revision { designer_id, at, from, to }) => {
      RunEntry { actor_id: designer_id, at, event: :changed_allowance(from, to) }
    })

    Run { design: old.design, used: old.used, record }
  }
}

// A run as it was saved when only changes of allowance were recorded.
pub data RunV1 { design: Design, used: Pascals = 0, revisions: List<Revision> = [] }
pub data Revision { designer_id: Text, at: Moment, from: Pascals, to: Pascals }

pub RunV1 is store.Row
