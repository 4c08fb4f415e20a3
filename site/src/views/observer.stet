// The practice run's observer, who calls each sight.
import icons { Icon }
import ../rules/entry { Entry }
import ../rules/practice { Call, calls, closing_mark }
import ../rules/run { Run }
import ../rules/units { Scale }
import ../state
import ./keypad

pub view Observer(run: Run) {
  scale = run.plan.units.height()

  <section class="observer" aria-label="The observer" aria-live="polite">
    if calls.get(run.sight_count()) is some(call) {
      <Calling key={run.sight_count()} call={call} scale={scale}/>
    } else {
      <p>
        <small><Icon name={icons.megaphone}/>" That was the last sight. Close on this mark:"</small>
        <b>"{closing_mark.name}, at {scale.text(closing_mark.height)}"</b>
      </p>
    }
  </section>
}

view Calling(call: Call, scale: Scale) {
  var was_asked_again = false
  live sight = if @was_asked_again { call.again } else { call.first }

  fn key_it() {
    keyed = Entry.of(@sight)
    state.change(sheet => sheet.entry = keyed)
    keypad.focus_readings()
  }

  <p>
    <small>
      <Icon name={icons.megaphone}/>
      if @was_asked_again { " {call.excuse}" } else { " Your observer calls the three wires:" }
    </small>
    <b>
      "{scale.number(@sight.upper)}, {scale.number(@sight.middle)}, {scale.number(@sight.lower)}"
    </b>
  </p>
  <div>
    <button on.click={@was_asked_again = true}>"Ask again"</button>
    <button on.click={key_it()}>"Key it for me"</button>
  </div>
}
