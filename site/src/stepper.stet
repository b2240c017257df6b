import icons { Icon }

pub data Scale { low: Int, high: Int, step: Int }

// A number between two large buttons, for a gloved thumb. The field between them takes an exact
// figure. `shown` is the number that the buttons step from.
pub view Stepper(label: Str, hint: Str = "", shown: Int, scale: Scale, on.step: Int, ...input) {
  <div class="stepper">
    <p><strong>{label}</strong> <span class="muted">{hint}</span></p>
    <div class="controls">
      <button
        type="button"
        aria-label="{label}: less"
        disabled={shown <= scale.low}
        on.click={on.step(max(shown - scale.step, scale.low))}
      >
        <Icon name={icons.minus}/>
      </button>
      <input aria-label={label} inputmode="numeric" required .../>
      <button
        type="button"
        aria-label="{label}: more"
        disabled={shown >= scale.high}
        on.click={on.step(min(shown + scale.step, scale.high))}
      >
        <Icon name={icons.plus}/>
      </button>
    </div>
  </div>
}
