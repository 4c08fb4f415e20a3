// The first screen, which lists the runs.
import browser
import icons { Icon }
import locale
import ../rules/points
import ../rules/practice
import ../rules/run { Run }
import ../state
import ./plan_form { PlanForm }
import ./profile { Profile }
import ../wording

pub view Home() {
  var is_starting = false

  <div class="home">
    <header>
      <img src="icon.svg" alt="" width="56" height="56"/>
      <h1>"Leveling Field Book"</h1>
      <p>
        "Key in the three wires as they're called. Catch a bad reading while the level still stands, and know whether the run closes before you leave the mark."
      </p>
      <div class="row">
        <button class="primary" on.click={@is_starting = true}>
          <Icon name={icons.plus}/>"Start a run"
        </button>
        <button on.click={state.start_practice()}>
          <Icon name={icons.megaphone}/>"Practice with a crew"
        </button>
        <button on.click={state.open_sample()}>
          <Icon name={icons.book_open}/>"See a finished run"
        </button>
      </div>
    </header>
    <Unread runs={state.damaged_runs} texts={state.unread_texts}/>
    if not state.sheets.is_empty() { <RunList/> }
    <HowItWorks/>
  </div>
  if @is_starting {
    <PlanForm plan={none} on.save={state.start(value)} on.close={@is_starting = false}/>
  }
}

view Unread(runs: List<Text>, texts: List<Text>) {
  fn download() {
    Files.download(File([(runs + texts).join("\n")], "Unread runs.txt"))
  }

  if not (runs.is_empty() and texts.is_empty()) {
    <div class="alert danger unread" role="alert">
      if not runs.is_empty() { <p>"{runs.size.with_noun("run")} couldn't be read."</p> }
      if not texts.is_empty() {
        <p>"The runs that were saved in this browser couldn't be read."</p>
      }
      <button on.click={download()}>
        <Icon name={icons.download}/>"Download what couldn't be read"
      </button>
    </div>
  }
}

view HowItWorks() {
  var sample = practice.finished_run(state.today())

  <Profile run={@sample} points={points.of(@sample)}/>
  <ol class="steps">
    <li>
      <h2 class="back">"Look back"</h2>
      "Read the rod on a known height. The outer wires give the distance, and check the middle one."
    </li>
    <li>
      <h2 class="fore">"Look ahead"</h2>
      "The book says how far to send the rod, to keep the run even. Back minus ahead is the rise."
    </li>
    <li>
      <h2 class="close">"Close"</h2>
      "At a known mark you get the error. If it's within your tolerance, it's spread along the route."
    </li>
  </ol>
}

view RunList() {
  <section class="leaf">
    <h2>"Your runs"</h2>
    <ul class="runs">
      for sheet in state.sheets {
        run = sheet.run
        length = run.plan.units.distance().text(run.length())
        <li>
          <button class="plain" on.click={state.open(sheet.id)}>
            <strong>{run.plan.title}</strong>
            <small class="muted">
              "{locale.date(run.date)} · {run.setups.size.with_noun("setup")} · {length}"
            </small>
            <Standing run={run}/>
          </button>
        </li>
      }
    </ul>
  </section>
}

view Standing(run: Run) {
  closure = run.closure()
  passes = closure?.passes()

  <span class="badge" class.success={passes == true} class.danger={passes == false}>
    {wording.verdict(closure)}
  </span>
}
