// The handheld recorder: its screen, its keypad, and the buttons below them.
import icons { Icon }
import ../rules/sheet { Sheet }
import ../rules/shot { title }
import ../state
import ./choices { ShotChoices, Switch }
import ./close_form { CloseForm }
import ./keypad { Keypad, Readings }
import ./message { Message }
import ./scope { Scope }

pub view Recorder(sheet: Sheet) {
  var is_closing = false
  live judgment = sheet.judge()
  live can_close = sheet.run.can_close() and sheet.entry.is_empty()

  fn take_back() {
    state.change(it => it.take_back())
    keypad.focus_readings()
  }

  <section
    class="recorder"
    class.looking-ahead={sheet.run.stage is :foresight(_)}
    class.looking-aside={sheet.is_side_shot()}
    aria-label="Recorder"
  >
    <div class="screen">
      <Prompt sheet={sheet}/>
      <div class="sighting">
        if sheet.is_side_shot() {
          <ShotChoices choices={sheet.choices} at={sheet.run.shots.size}/>
        } else {
          <Scope keyed={sheet.entry} max_gap={sheet.run.plan.limits.wire_gap}/>
        }
        <Readings keyed={sheet.entry} is_middle_only={sheet.is_middle_only()}/>
      </div>
      <Message sheet={sheet} judgment={@judgment}/>
    </div>
    <Switch sheet={sheet}/>
    <Keypad judgment={@judgment}/>
    <footer>
      <button class="plain" disabled={not sheet.can_take_back()} on.click={take_back()}>
        <Icon name={icons.undo_2}/>"Take back"
      </button>
      <button class="plain" disabled={not @can_close} on.click={@is_closing = true}>
        <Icon name={icons.map_pin}/>"Close on a mark"
      </button>
    </footer>
  </section>
  if @is_closing {
    <CloseForm run={sheet.run} on.close={@is_closing = false}/>
  }
}

view Prompt(sheet: Sheet) {
  run = sheet.run
  done = run.setups.size

  <header>
    if sheet.is_side_shot() {
      <h2>
        <Icon name={icons.corner_down_right}/>
        <span>"Side shot to {title(run.shots.size, sheet.choices.name)}"</span>
      </h2>
    } else if run.stage is :foresight(_) {
      <h2>
        <Icon name={icons.arrow_right}/><span>"Foresight to {run.point_name(done + 1)}"</span>
      </h2>
    } else {
      <h2><Icon name={icons.arrow_left}/><span>"Backsight to {run.point_name(done)}"</span></h2>
    }
    <small>"Setup {done + 1}"</small>
  </header>
}
