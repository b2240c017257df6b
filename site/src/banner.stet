// What the banner over a request says, and in which color.
import ../../share/stage { Stage }

pub table Banner | headline: Str            | tone: Literal {
  go_ahead       | "OK to build"            | "tone-go"
  unconfirmed    | "Check before you build" | "tone-wait"
  your_turn      | "Your turn"              | "tone-wait"
  waiting        | "Don't build yet"        | "tone-wait"
  refused        | "Don't build"            | "tone-stop"
  withdrawn      | "Don't build"            | "tone-closed"
  built          | "Built"                  | "tone-closed"
  reported       | "Built, not signed"      | "tone-wait"
  rework         | "Rework ordered"         | "tone-stop"
}

// In the glare, a fitter may go by the green alone.
claim every banner: Banner {
  (banner.tone == "tone-go") == (banner.headline == "OK to build")
}

pub fn Banner.at(stage: Stage, is_current: Bool, is_my_turn: Bool = false) -> Banner {
  claim (result.headline == "OK to build") == (stage is :approved and is_current)

  match stage {
    :approved => if is_current { :go_ahead } else { :unconfirmed }
    :with_designer | :with_coordinator => if is_my_turn { :your_turn } else { :waiting }
    :refused => :refused
    :withdrawn => :withdrawn
    :built => :built
    :rework => :rework
    :report_with_designer | :report_with_coordinator => if is_my_turn {
      :your_turn
    } else {
      :reported
    }
  }
}
