import ../rules/sight { max_reading }
import ../rules/units { Scale }

// A field for an exact number. `amount` is none while its text isn't one from `low` to `high`. A
// mistake is pointed out only if `is_checked`, so that a form can wait until it's sent.
pub view NumberField(
  label: Str,
  scale: Scale,
  low: Int = 0,
  high: Int = max_reading,
  is_checked: Bool,
  edit amount: Int?,
) {
  var text = @amount.map(first => scale.number(first)) else ""
  live is_wrong = is_checked and @amount is none

  fn read_text() {
    number = scale.read(@text)
    @amount = if number is some(n) and low <= n <= high { n } else { none }
  }

  <label>
    {label}
    <span class="input">
      // It has no inputmode, since a phone's decimal keyboard may lack a minus sign or a point.
      <input
        aria-label={label}
        autocomplete="off"
        aria-invalid={@is_wrong}
        value={edit @text}
        on.input={read_text()}
      />
      <span class="muted">{scale.symbol}</span>
    </span>
    if @is_wrong {
      <small class="danger" role="alert">
        "Enter {scale.number(low)} to {scale.number(high)}, in steps of {scale.number(1)}."
      </small>
    }
  </label>
}
