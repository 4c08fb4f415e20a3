// The keys on the screen, and the keyboard's that do the same.
import icons { Icon }
import ../rules/entry { Entry, Key, Wire }
import ../rules/sheet { Judgment }
import ../state

fn press(key: Key) { state.change(sheet => sheet.press(key)) }

// The digits have this handler too, or Enter would press whichever of them was last clicked.
fn hear_enter(event: KeyEvent) {
  if event.key != "Enter" or not event.target_is_self { return }
  event.prevent_default()
  if not event.repeat { state.change(sheet => sheet.enter()) }
}

// From here, Enter books the sight, and doesn't press some other button.
pub fn focus_readings() { Window.focus("readings") }

// Hears a key from anywhere on the page.
pub fn hear(event: KeyEvent) {
  sheet = state.open_sheet else return
  if sheet.run.is_closed() or event.in_text_field or event.ctrl or event.meta or event.alt {
    return
  }

  if event.key == "Enter" { return hear_enter(event) }

  key: Key = match event.key {
    "." | "," => :point
    "Backspace" => :backspace
    else => :digit(entry.Digit.of(event.key.parse_digits(10) else return) else return)
  }

  event.prevent_default()
  press(key)
  focus_readings()
}

// The three wires' readings. Picking one lets it be keyed again.
pub view Readings(keyed: Entry, is_middle_only: Bool) {
  fn step(by: Int) {
    press(:select(Wire.all.get(Int(keyed.wire) + by) else return))
  }

  <div
    id="readings"
    role="group"
    aria-label="Readings"
    tabindex="-1"
    autofocus
    on.keydown={hear_enter(event)}
    on.keydown.up.prevent={step(-1)}
    on.keydown.down.prevent={step(1)}
  >
    for wire in Wire.all {
      <button
        class="plain wire wire-{wire.name}"
        class.replacing={keyed.is_replacing}
        aria-pressed={wire == if is_middle_only { Wire.middle } else { keyed.wire }}
        disabled={is_middle_only and wire != :middle}
        on.click={press(:select(wire))}
      >
        <small>{wire.label}</small>
        <b>{keyed.shown(wire)}</b>
      </button>
    }
  </div>
}

pub view Keypad(judgment: Judgment) {
  <div class="keys" role="group" aria-label="Keypad">
    for digit in [7, 8, 9, 4, 5, 6, 1, 2, 3, 0] {
      <button
        class="plain digit-{digit}"
        on.click={press(:digit(digit))}
        on.keydown={hear_enter(event)}
      >
        "{digit}"
      </button>
    }
    <button
      class="plain"
      aria-label="Point"
      on.click={press(:point)}
      on.keydown={hear_enter(event)}
    >
      "."
    </button>
    <button class="plain erase" aria-label="Backspace" on.click={press(:backspace)}>
      <Icon name={icons.delete}/>
    </button>
    <button class="plain clear" on.click={state.change(it => it.entry = Entry())}>"Clear"</button>
    <button
      class="plain enter"
      class.ready={judgment is :sound(_)}
      disabled={judgment is not :sound(_) | :unfinished}
      on.click={state.change(it => it.enter())}
    >
      if judgment is :unfinished { "Next" } else { "Book" }
    </button>
  </div>
}
