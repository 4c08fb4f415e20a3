// The first screen, which lists the runs.
import icons { Icon }
import locale
import ../book
import ../rules/run { Run }
import ./plan_form { PlanForm }

pub view Home() {
  var is_starting = false

  <div class="home">
    <header>
      <img src="icon.svg" alt="" width="56" height="56"/>
      <h1>"Leveling Field Book"</h1>
      <p>
        "Key in the three wires as they're called. Catch a bad reading while the level still stands, and know whether the run closes before you leave the mark."
      </p>
      <div class="row">
        <button class="primary" on.click={@is_starting = true}>
          <Icon name={icons.plus}/>"Start a run"
        </button>
      </div>
    </header>
    if book.is_unreadable {
      <p class="alert danger" role="alert">
        "The runs that were saved in this browser couldn't be read."
      </p>
    }
    if not book.sheets.is_empty() { <RunList/> }
  </div>
  if @is_starting {
    <PlanForm plan={none} on.save={book.start(value)} on.close={@is_starting = false}/>
  }
}

view RunList() {
  <section class="leaf">
    <h2>"Your runs"</h2>
    <ul class="runs">
      for sheet in book.sheets {
        run = sheet.run
        length = run.plan.units.distance().text(run.length())
        <li>
          <button class="plain" on.click={book.open(sheet.id)}>
            <strong>{run.plan.title}</strong>
            <small class="muted">
              "{locale.date(run.date)} · {run.setups.size.with_noun("setup")} · {length}"
            </small>
            <Standing run={run}/>
          </button>
        </li>
      }
    </ul>
  </section>
}

view Standing(run: Run) {
  match run.closure() {
    none => <span class="badge">"Open"</span>
    some(closure) if closure.passes() => <span class="badge success">"Within tolerance"</span>
    some(_) => <span class="badge danger">"Outside tolerance"</span>
  }
}
