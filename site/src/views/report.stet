// The verdict on a closed run, which takes the recorder's place.
import icons { Icon }
import ../rules/closing { Closure }
import ../rules/plan { Mark }
import ../rules/run { Run }
import ../rules/slips
import ../rules/units { fine_per_thousandth }
import ../state
import ../wording

pub view Report(run: Run, closure: Closure, mark: Mark, measured: Int) {
  units = run.plan.units

  <section class="leaf report" class.failed={not closure.passes()} aria-label="Closing report">
    <h2 tabindex="-1" autofocus>
      <Icon name={if closure.passes() { icons.badge_check } else { icons.octagon_x }}/>
      {wording.verdict(closure)}
    </h2>
    <p class="error">
      <b>{units.error().signed_text(closure.error)}</b>"closing error at {mark.name}"
    </p>
    <Gauge closure={closure}/>
    <dl>
      <dt>"Measured height"</dt>
      <dd>{units.height().text(measured)}</dd>
      <dt>"Known height"</dt>
      <dd>{units.height().text(mark.height)}</dd>
      <dt>"Error allowed"</dt>
      <dd>"±{units.error().fine().text(closure.allowance)}"</dd>
    </dl>
    <p class="outcome">
      if not closure.passes() {
        "Nothing has been adjusted. Check both marks' heights, and if they're right, level the line again."
      } else if closure.error == 0 {
        "There's no error to spread, so every height stands as it was measured."
      } else {
        "Corrections of {units.error().signed_text(-closure.error)} in all are spread along the route by distance, and shown in the book."
      }
    </p>
    for i, blunder in slips.in_run(run) key i {
      <p class="alert hint">{wording.blunder(blunder, run)}</p>
    }
    for i, (_, caution) in wording.cautions(run) key i {
      <p class="alert warning caution">{caution}</p>
    }
    if wording.changed_tolerance(run) is some(sentence) { <p class="alert warning">{sentence}</p> }
    <button on.click={state.change(sheet => sheet.run.reopen())}>
      <Icon name={icons.undo_2}/>"Reopen the run"
    </button>
  </section>
}

// The band is the allowance, which reaches 50 to each side. A wild error stops at the edge.
view Gauge(closure: Closure) {
  share = F64(closure.error * fine_per_thousandth) / F64(max(closure.allowance, 1))
  x = (50.0 * share).clamp(-95.0, 95.0)

  <svg class="gauge" viewBox="-100 -12 200 32" aria-hidden="true">
    <rect class="outside" x="-100" width="200" height="8" rx="4"/>
    <rect class="inside" x="-50" width="100" height="8"/>
    <path class="needle" transform="translate({x.to_fixed(1)})" d="M-4 -11h8l-3 7v13h-2v-13z"/>
    <text x="-75" y="18">"too low"</text>
    <text y="18">"allowed"</text>
    <text x="75" y="18">"too high"</text>
  </svg>
}
