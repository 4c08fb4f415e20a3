// Where the run stands after its last whole setup.
import ../rules/points { Point }
import ../rules/run { Run }
import ../wording

pub view Tally(run: Run, last: Point) {
  units = run.plan.units

  <dl class="tally">
    <div>
      <dt>"Measured at {last.name}"</dt>
      <dd>{units.height().text(last.height)}</dd>
      if run.stage is :foresight(back) {
        <dd>"Line of sight {units.height().text(last.height + back.middle)}"</dd>
      } else {
        <dd>"{units.height().signed_text(last.height - run.plan.start.height)} from the start"</dd>
      }
    </div>
    <div>
      <dt>"Distance"</dt>
      <dd>{units.distance().text(last.distance)}</dd>
      <dd>{run.setups.size.with_noun("setup")}</dd>
    </div>
    <div>
      <dt>"Uneven by"</dt>
      <dd>{units.distance().text(run.imbalance().abs())}<Vial run={run}/></dd>
      <dd>{wording.longer_side(run.imbalance())}</dd>
    </div>
    <div>
      <dt>"Error allowed"</dt>
      <dd>"±{units.error().fine().text(run.allowance())}"</dd>
      <dd>{run.plan.tolerance.describe(units)}</dd>
    </div>
  </dl>
}

// A spirit level, whose bubble drifts toward the longer side and reaches the end at the limit.
view Vial(run: Run) {
  lean = F64(run.imbalance()) / F64(max(run.plan.limits.run_imbalance, 1))

  <svg class="vial" viewBox="-32 -9 64 18" aria-hidden="true">
    <rect x="-31" y="-8" width="62" height="16" rx="8"/>
    <ellipse cx={22.0 * lean.clamp(-1.0, 1.0)} rx="7" ry="5"/>
    <path d="M-9 -8v16M9 -8v16"/>
  </svg>
}
