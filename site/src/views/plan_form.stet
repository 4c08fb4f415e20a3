// The form that starts a run, or revises one.
import widgets/dialog
import ../rules/checks { Limits }
import ../rules/plan { Mark, Plan, max_height }
import ../rules/tolerance { Growth, Tolerance, max_tolerance }
import ../rules/units { Precision, Scale, Units }
import ./number_field { NumberField }

// The form's numbers, each of which is none while its field doesn't hold one.
data Numbers {
  height: Int?,
  tolerance: Int?,
  wire_gap: Int?,
  rod_length: Int?,
  lowest_reading: Int?,
  longest_sight: Int?,
  setup_imbalance: Int?,
  run_imbalance: Int?,
}

fn Numbers.of(height: Int?, tolerance: Int, limits: Limits) -> Numbers {
  Limits { wire_gap, rod_length, lowest_reading, longest_sight, setup_imbalance, run_imbalance } =
    limits
  Numbers {
    height,
    tolerance,
    wire_gap,
    rod_length,
    lowest_reading,
    longest_sight,
    setup_imbalance,
    run_imbalance,
  }
}

fn Numbers.usual(height: Int?, units: Units) -> Numbers {
  Numbers.of(height, if units == :meters { 12 } else { 50 }, Limits.usual(units))
}

fn Numbers.limits(self) -> Limits? {
  Limits {
    wire_gap: try @wire_gap,
    rod_length: try @rod_length,
    lowest_reading: try @lowest_reading,
    longest_sight: try @longest_sight,
    setup_imbalance: try @setup_imbalance,
    run_imbalance: try @run_imbalance,
  }
}

// `plan` is none for a new run.
pub view PlanForm(plan: Plan?, on.save: Plan, on.close) {
  var title: Text = plan?.title else ""
  var mark_name: Text = plan?.start.name else "BM 1"
  var units: Units = plan?.units else :meters
  var growth: Growth = plan?.tolerance.growth else :root_of_length
  var precision: Precision = plan?.precision else :fine
  var numbers = plan.map(p => Numbers.of(p.start.height, p.tolerance.amount, p.limits))
    else Numbers.usual(none, :meters)
  var was_sent = false
  var shows_checks = false
  live heading = if plan is none { "New run" } else { "Run details" }

  fn entered() -> Plan? {
    Plan {
      title: if @title.is_blank() { "Untitled run" } else { @title.trim() },
      units: @units,
      start: Mark {
        name: if @mark_name.is_blank() { "BM 1" } else { @mark_name.trim() },
        height: try @numbers.height,
      },
      tolerance: Tolerance { amount: try @numbers.tolerance, growth: @growth },
      limits: try @numbers.limits(),
      precision: @precision,
    }
  }

  fn send() {
    @was_sent = true
    if @numbers.limits() is none { @shows_checks = true }
    on.save(entered() else return)
  }

  <dialog.AlertDialog aria-label={@heading} on.close={on.close()}>
    <form on.submit={send()}>
      <h2>{@heading}</h2>
      <div class="pair">
        <label>"Title" <input placeholder="Untitled run" value={edit @title}/></label>
        <label>
          "Units"
          <select
            disabled={plan is not none}
            value={edit @units}
            on.change={@numbers = Numbers.usual(@numbers.height, @units)}
          >
            <option value="meters">"Meters"</option>
            <option value="feet">"Feet"</option>
          </select>
        </label>
        <label>"Starting mark" <input value={edit @mark_name}/></label>
        <NumberField
          label="Known height"
          scale={@units.height()}
          low={-max_height}
          high={max_height}
          is_checked={@was_sent}
          amount={edit @numbers.height}
        />
        <NumberField
          key={@units}
          label="Closing tolerance"
          scale={@units.error()}
          high={max_tolerance}
          is_checked={@was_sent}
          amount={edit @numbers.tolerance}
        />
        <label>
          "Applied as"
          <select value={edit @growth}>
            <option value="root_of_length">"× √{@units.long_symbol} of the run"</option>
            <option value="fixed">"A fixed limit"</option>
          </select>
        </label>
        <label>
          "Adjust to"
          <select value={edit @precision}>
            for choice in Precision.all {
              <option value={choice.name}>{@units.error().at(choice).text(1)}</option>
            }
          </select>
        </label>
      </div>
      <details open={@shows_checks}>
        <summary on.click.prevent={@shows_checks = not @shows_checks}>
          "Checks on each sight"
        </summary>
        <LimitFields key={@units} units={@units} is_checked={@was_sent} numbers={edit @numbers}/>
      </details>
      <footer>
        <button type="button" on.click={on.close()}>"Cancel"</button>
        <button class="primary">
          if plan is none { "Start" } else { "Save" }
        </button>
      </footer>
    </form>
  </dialog.AlertDialog>
}

view LimitFields(units: Units, is_checked: Bool, edit numbers: Numbers) {
  (height, distance) = (units.height(), units.distance())

  <div class="pair">
    <NumberField
      label="Wires agree within"
      scale={units.error()}
      is_checked={is_checked}
      amount={edit @numbers.wire_gap}
    />
    <NumberField
      label="Longest sight"
      scale={distance}
      is_checked={is_checked}
      amount={edit @numbers.longest_sight}
    />
    <NumberField
      label="Rod length"
      scale={height}
      is_checked={is_checked}
      amount={edit @numbers.rod_length}
    />
    <NumberField
      label="Lowest reading"
      scale={height}
      is_checked={is_checked}
      amount={edit @numbers.lowest_reading}
    />
    <NumberField
      label="Setup even within"
      scale={distance}
      is_checked={is_checked}
      amount={edit @numbers.setup_imbalance}
    />
    <NumberField
      label="Run even within"
      scale={distance}
      is_checked={is_checked}
      amount={edit @numbers.run_imbalance}
    />
  </div>
}
