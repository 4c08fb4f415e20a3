// The switch between a foresight and a side shot, and the choices that a shot has.
import icons { Icon }
import ../rules/sheet { Choices, Sheet }
import ../rules/shot { title }
import ../state
import ./keypad

// The focus goes back to the readings, or Enter would undo the choice in place of booking.
fn choose(make_choice: pure fn(edit Choices)) {
  state.change(sheet => sheet.choose(make_choice))
  keypad.focus_readings()
}

// It's there during a backsight too, so that the keys below never move under a finger.
pub view Switch(sheet: Sheet) {
  live can_switch = sheet.run.stage is :foresight(_)

  <div class="switch" role="group" aria-label="What's being keyed">
    <button
      class="plain"
      disabled={not @can_switch}
      aria-pressed={@can_switch and not sheet.is_side_shot()}
      on.click={choose(it => it.is_side_shot = false)}
    >
      "Foresight"
    </button>
    <button
      class="plain"
      disabled={not @can_switch}
      aria-pressed={sheet.is_side_shot()}
      on.click={choose(it => it.is_side_shot = true)}
    >
      "Side shot"
    </button>
  </div>
}

// `at` is the position that the shot will have in its run.
pub view ShotChoices(choices: Choices, at: Int) {
  <div class="choices">
    <input
      aria-label="Name of this shot"
      placeholder="Name {title(at, "")}"
      autocomplete="off"
      enterkeyhint="done"
      value={choices.name}
      on.input={state.change(sheet => sheet.choices.name = copy value)}
      on.keydown.enter.prevent={keypad.focus_readings()}
    />
    <Toggle
      label="Middle only"
      is_on={choices.is_middle_only}
      on.flip={choose(it => it.is_middle_only = value)}
    />
    <Toggle
      label="Inverted"
      is_on={choices.is_inverted}
      on.flip={choose(it => it.is_inverted = value)}
    />
  </div>
}

view Toggle(label: Str, is_on: Bool, on.flip: Bool) {
  <button class="plain toggle" aria-pressed={is_on} on.click={on.flip(not is_on)}>
    <Icon name={if is_on { icons.square_check } else { icons.square }}/>{label}
  </button>
}
