// What the recorder's screen says: advice until a sight or a shot is complete, and then what its
// checks found.
import icons { Icon }
import ../rules/balance
import ../rules/checks { Concern }
import ../rules/points
import ../rules/run { Run }
import ../rules/sheet { Judgment, Keyed, Sheet }
import ../rules/shot { Shot }
import ../rules/side_points
import ../rules/sight { Setup, Sight }
import ../state
import ../wording

pub view Message(sheet: Sheet, judgment: Judgment) {
  <div class="message" role="status">
    match judgment {
      :unfinished => <Advice sheet={sheet}/>
      :too_many_digits => <TooManyDigits/>
      :out_of_order => <OutOfOrder sheet={sheet}/>
      :held(keyed, concerns) => <Held sheet={sheet} keyed={keyed} concerns={concerns}/>
      :sound(:sight(sight)) => <SoundSight run={sheet.run} sight={sight}/>
      :sound(:shot(shot)) => <SoundShot run={sheet.run} shot={shot}/>
    }
  </div>
}

view Advice(sheet: Sheet) {
  if sheet.is_side_shot() {
    <ReadShot run={sheet.run}/>
  } else if sheet.run.stage is :foresight(back) {
    <PlaceRod run={sheet.run} back={back}/>
  } else {
    <PlaceLevel run={sheet.run}/>
  }
}

view PlaceLevel(run: Run) {
  difference = balance.next_difference(run.imbalance(), run.plan.limits)
  by = run.plan.units.distance().text(difference.abs())

  <div>
    if run.setups.is_empty() {
      <h3><Icon name={icons.crosshair}/>"Read the rod on the mark"</h3>
      <p>
        "Key the three wires as they're called. 1742 is 1.742, so you only need the point from 10 up."
      </p>
    } else {
      <h3><Icon name={icons.footprints}/>"The level can move on"</h3>
      if difference == 0 {
        <p>"Set it up halfway to the next point."</p>
      } else {
        <p>
          "Set it up so that the foresight is {by} {if difference > 0 { "longer" } else { "shorter" }} than the backsight."
        </p>
      }
      done = run.setups.size
      height = run.plan.units.height().text(points.heights(run)[done])
      <p>"{run.point_name(done)} is at {height}. If that's a known mark, you can close on it."</p>
    }
  </div>
}

view PlaceRod(run: Run, back: Sight) {
  scale = run.plan.units.distance()
  ahead = balance.best_foresight(back, run.imbalance(), run.plan.limits)
  left_over = run.imbalance() + back.distance() - ahead

  <div>
    <h3><Icon name={icons.ruler}/>"Send the rod {scale.text(ahead)} ahead"</h3>
    <p>
      "Leave the level where it is. The backsight was {scale.text(back.distance())}, so that "
      if left_over == 0 {
        "makes the run even."
      } else {
        "leaves {scale.text(left_over.abs())} to even out later."
      }
    </p>
  </div>
}

view ReadShot(run: Run) {
  line_of_sight = side_points.present_line_of_sight(run) else return

  <div>
    <h3><Icon name={icons.crosshair}/>"Read the rod for the shot"</h3>
    <p>
      "Leave the level where it is. Its line of sight is {run.plan.units.height().text(line_of_sight)}."
    </p>
    <p>"Switch to Foresight after the last shot."</p>
  </div>
}

view TooManyDigits() {
  <div class="bad">
    <h3><Icon name={icons.octagon_alert}/>"Too many digits"</h3>
    <p>"Key only the middle wire, with the point from 10 up."</p>
  </div>
}

view OutOfOrder(sheet: Sheet) {
  <div class="bad">
    <h3><Icon name={icons.octagon_alert}/>"Wires out of order"</h3>
    <p>{right_order(sheet)}</p>
    <WhatToAsk sheet={sheet}/>
  </div>
}

fn right_order(sheet: Sheet) -> Str {
  if sheet.is_inverted() {
    "They should rise from upper to lower, since the rod is inverted."
  } else if sheet.is_side_shot() {
    "They should fall from upper to lower, unless the rod is inverted."
  } else {
    "They should fall from upper to lower."
  }
}

view Held(sheet: Sheet, keyed: Keyed, concerns: List<Concern>) {
  <div class="bad">
    <h3><Icon name={icons.hand}/>"Hold the level"</h3>
    <button class="small" on.click={state.change(it => it.book())}>"Book anyway"</button>
    if keyed is :shot(shot) { <ShotHeight run={sheet.run} shot={shot}/> }
    for i, concern in concerns key i {
      <p>{wording.concern(concern, sheet.run.plan)}</p>

      // This comes before the other concerns, since a wrong wire may be the cause of them all.
      if concern is :wires_disagree(_) { <WhatToAsk sheet={sheet}/> }
    }
  </div>
}

view WhatToAsk(sheet: Sheet) {
  if sheet.entry.readings() is some(readings) {
    <p>{wording.what_to_ask(readings, sheet.run.plan, sheet.is_inverted())}</p>
  }
}

view SoundSight(run: Run, sight: Sight) {
  units = run.plan.units

  <div class="good">
    <h3>
      <Icon name={icons.circle_check}/>"Good sight, {units.distance().text(sight.distance())}"
    </h3>
    <p>{wording.halves(sight, units)}</p>
    if run.stage is :foresight(back) {
      rise = Setup { back, fore: sight }.rise()
      <p>
        "The ground {if rise < 0 { "falls" } else { "rises" }} {units.height().text(rise.abs())}."
      </p>
    }
  </div>
}

view SoundShot(run: Run, shot: Shot) {
  units = run.plan.units

  <div class="good">
    <h3>
      <Icon name={icons.circle_check}/>"Good shot"
      if shot.distance() is some(distance) { ", {units.distance().text(distance)}" }
    </h3>
    <ShotHeight run={run} shot={shot}/>
    <p>
      "That's {units.height().text(shot.middle)} {if shot.is_inverted { "above" } else { "below" }} the line of sight."
    </p>
  </div>
}

view ShotHeight(run: Run, shot: Shot) {
  line_of_sight = side_points.present_line_of_sight(run) else return

  <p>"Its height is {run.plan.units.height().text(shot.height(line_of_sight))}."</p>
}
