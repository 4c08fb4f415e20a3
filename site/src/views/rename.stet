// The forms that name a turning point or a side shot.
import widgets/dialog
import ../rules/run { Run }
import ../rules/shot { title }
import ../state

pub view RenamePoint(run: Run, number: Int, on.close) {
  var seen = run.backsight(number - 1)  // This is the backsight of the setup that led to the point.
  var was_refused = false

  // Once the point has left the book, another with its number isn't it, even by the same readings.
  task forget_point {
    run while run.backsight(number - 1) is none

    @seen = none
  }

  fn save(name: Text) {
    point = number
    @was_refused = match copy @seen {
      some(back) =>
        state.change(sheet => sheet.run.name_point_if_unchanged(point, back, name)) != true
      none => true
    }

    if not @was_refused { on.close() }
  }

  <NameForm
    noun="point"
    given={run.names.get(number) else ""}
    unnamed="TP {number}"
    is_gone={@was_refused}
    on.save={save(value)}
    on.close={on.close()}
  />
}

pub view RenameShot(run: Run, at: Int, on.close) {
  var seen = run.shots[at]  // This stays as it was when the form opened.
  var was_refused = false

  fn save(name: Text) {
    (position, booked) = (at, copy @seen)
    @was_refused =
      state.change(sheet => sheet.run.name_shot_if_unchanged(position, booked, name)) != true
    if not @was_refused { on.close() }
  }

  <NameForm
    noun="side shot"
    given={@seen.name}
    unnamed={title(at, "")}
    is_gone={@was_refused}
    on.save={save(value)}
    on.close={on.close()}
  />
}

view NameForm(noun: Str, given: Str, unnamed: Str, is_gone: Bool, on.save: Text, on.close) {
  var name: Text = given

  <dialog.Dialog aria-label="Rename {noun}" on.close={on.close()}>
    <form on.submit={on.save(@name)}>
      <label>"Name of this {noun}" <input placeholder={unnamed} value={edit @name}/></label>
      if is_gone {
        <p class="alert danger" role="alert">
          "This {noun} has been taken back since the form was opened, so nothing was renamed."
        </p>
      }
      <footer>
        <button type="button" on.click={on.close()}>"Cancel"</button>
        <button class="primary">"Save"</button>
      </footer>
    </form>
  </dialog.Dialog>
}
