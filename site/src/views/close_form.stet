// Asks which known mark the last foresight was on.
import widgets/dialog
import ../rules/plan { Mark, max_height }
import ../rules/run { Ending, Run }
import ../state
import ./number_field { NumberField }

fn former_mark(run: Run) -> Mark? {
  if run.former_ending() is some(:at_mark(mark)) { mark } else { none }
}

pub view CloseForm(run: Run, on.close) {
  var is_loop = run.former_ending() is some(:at_start)
  var name: Text = former_mark(run)?.name else (run.names.get(run.setups.size) else "BM 2")
  var height: Int? = former_mark(run)?.height
  var was_sent = false
  var setups_when_opened = run.setups
  var shots_when_opened = run.shots
  var was_refused = false

  fn entered() -> Ending? {
    if @is_loop { return :at_start }
    :at_mark(Mark {
      name: if @name.is_blank() { "BM 2" } else { @name.trim() },
      height: try @height,
    })
  }

  fn send() {
    @was_sent = true
    ending = entered() else return
    (setups, shots) = (copy @setups_when_opened, copy @shots_when_opened)
    @was_refused =
      state.change(sheet => sheet.run.close_if_unchanged(setups, shots, ending)) != true
    if not @was_refused { on.close() }
  }

  <dialog.AlertDialog aria-label="Close on a mark" on.close={on.close()}>
    <form on.submit={send()}>
      <h2>"Close on a mark"</h2>
      <fieldset>
        <legend>"The last foresight was to"</legend>
        <label>
          <input type="radio" name="ending" checked={not @is_loop} on.change={@is_loop = false}/>
          "Another known mark"
        </label>
        <label>
          <input type="radio" name="ending" checked={@is_loop} on.change={@is_loop = true}/>
          "{run.plan.start.name}, where the run began"
        </label>
      </fieldset>
      if not @is_loop {
        <div class="pair">
          <label>"Closing mark" <input value={edit @name}/></label>
          <NumberField
            label="Known height"
            scale={run.plan.units.height()}
            low={-max_height}
            high={max_height}
            is_checked={@was_sent}
            amount={edit @height}
          />
        </div>
      }
      if @was_refused {
        <p class="alert danger" role="alert">
          "The run has changed since this form was opened, so it wasn't closed. Cancel, and check its last point."
        </p>
      }
      <footer>
        <button type="button" on.click={on.close()}>"Cancel"</button>
        <button class="primary">"Check the run"</button>
      </footer>
    </form>
  </dialog.AlertDialog>
}
