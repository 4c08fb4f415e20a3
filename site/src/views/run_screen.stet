// The screen for one run.
import browser
import icons { Icon }
import locale
import widgets/dialog
import widgets/menus { Menu, MenuItem }
import ../rules/plan { Plan }
import ../rules/points
import ../rules/run { Run }
import ../rules/sheet { Sheet }
import ../spreadsheet
import ../state
import ./ledger { Ledger }
import ./observer { Observer }
import ./plan_form { PlanForm }
import ./profile { Profile }
import ./recorder { Recorder }
import ./report { Report }
import ./tally { Tally }

pub view RunScreen(sheet: Sheet) {
  live route = points.of(sheet.run)

  run = sheet.run
  last = @route[run.setups.size]

  <Heading id={sheet.id} run={run}/>
  <div class="desk">
    if sheet.is_practice and not run.is_closed() { <Observer run={run}/> }
    <div class="in-hand">
      if run.stage is :closed(ending) and run.closure() is some(closure) {
        <Report run={run} closure={closure} mark={run.mark_at(ending)} measured={last.height}/>
      } else {
        <Recorder sheet={sheet}/>
      }
    </div>
    <div class="pages">
      <Tally run={run} last={last}/>
      <Profile run={run} points={@route}/>
      <Ledger run={run} points={@route}/>
    </div>
  </div>
}

view Heading(id: Int, run: Run) {
  var revising: Plan? = none  // The plan as it was when its form was opened.

  fn download() {
    Files.download(File([spreadsheet.of(run)], "{run.plan.title}.csv"))
  }

  action ask_to_delete() {
    skip if running

    detail = "Its readings can't be brought back."
    if await dialog.confirm(
      "Delete {run.plan.title}?",
      detail,
      accept: "Delete",
      is_destructive: true,
    ) {
      state.delete(id)
    }
  }

  plan = run.plan

  <header>
    <button class="ghost icon" aria-label="All runs" on.click={state.open(none)}>
      <Icon name={icons.arrow_left}/>
    </button>
    <hgroup>
      <h1>{plan.title}</h1>
      <p>
        "From {plan.start.name} at {plan.units.height().text(plan.start.height)} · {locale.date(run.date)}"
      </p>
    </hgroup>
    <Menu class="ghost icon" aria-label="More">
      view label() { <Icon name={icons.ellipsis}/> }
      <MenuItem on.click={@revising = plan}>
        <Icon name={icons.settings_2}/>"Details and limits"
      </MenuItem>
      <MenuItem on.click={download()}><Icon name={icons.download}/>"Download CSV"</MenuItem>
      <MenuItem on.click={Window.print()}><Icon name={icons.printer}/>"Print"</MenuItem>
      <MenuItem on.click={ask_to_delete()}><Icon name={icons.trash_2}/>"Delete run"</MenuItem>
    </Menu>
  </header>
  if @revising is some(shown) {
    <PlanForm
      plan={shown}
      on.save={
        state.change(sheet => sheet.run.revise(sheet.run.plan.with_changes(shown, value)))
        @revising = none
      }
      on.close={@revising = none}
    />
  }
}
