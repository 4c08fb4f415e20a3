// The page of the book: a line for each setup and each side shot, and below them the surveyor's
// check of the sums.
import icons { Icon }
import extra/data_table { Column, column }
import ../rules/checks { Concern }
import ../rules/lines { Line }
import ../rules/points { Point }
import ../rules/route
import ../rules/run { Run }
import ../rules/shot { BookedShot, Shot }
import ../rules/side_points { SidePoint }
import ../rules/sight { Sight }
import ../rules/units { Precision, Units }
import ../wording
import ./rename { RenamePoint, RenameShot }

fn columns(is_adjusted: Bool) -> List<Column> {
  var labels: List<Text> = ["Backsight", "Foresight", "Rise", "Height"]
  if is_adjusted { labels.extend(["Correction", "Adjusted"]) }
  [column("number", "Point", sortable: false, cell_class: "wrap")]
    + labels.map(label => column(label, label, numeric: true, has_data: false))
}

fn flags(run: Run, points: [Point], number: Int) -> List<Concern> {
  points.get(number)?.concerns else run.backsight_concerns()
}

pub view Ledger(run: Run, points: List<Point>) {
  var renaming: Int? = none
  var renaming_shot: (Int, BookedShot)? = none
  live shots = side_points.of(run)
  live shown_lines = lines.of(run)
  live shown_columns = columns(points.any(point => point.adjusted is not none))
  live table = data_table.table(@shown_lines, line => line.id(), @shown_columns, is_paged: false)

  <section class="leaf ledger">
    <h2>"The book"</h2>
    <data_table.Table table={@table} label="The book" cards={false} class="pin-first">
      // The book is read straight down the page, so every line is drawn, and not just those in
      // view.
      view body() {
        for position in @table.positions {
          row = @table.row_at(position) else continue
          <data_table.TableRow table={@table} index={position} row={row}>
            view cell(line, field) {
              if not line.is_shot {
                <Cell
                  run={run}
                  number={line.number}
                  points={points}
                  field={field}
                  on.rename={@renaming = line.number}
                />
              } else if @shots.get(line.number) is some(point) {
                <ShotCell
                  point={point}
                  field={field}
                  units={run.plan.units}
                  precision={run.plan.precision}
                  on.rename={@renaming_shot = (line.number, run.shots[line.number])}
                />
              }
            }
          </data_table.TableRow>
        }
      }
    </data_table.Table>
    if run.setups.is_empty() {
      <p class="muted">
        "Each setup adds a line here, for the point that it carries the height to."
      </p>
    } else {
      <PageCheck run={run} last={points[run.setups.size]}/>
    }
    for line in @shown_lines key line.id() {
      if line.is_shot {
        point = @shots.get(line.number) else continue
        for i, concern in point.concerns key i {
          <Flag>"Side shot to {point.name}: {wording.concern(concern, run.plan)}"</Flag>
        }
      } else {
        for i, concern in flags(run, points, line.number) key i {
          <Flag>
            "Setup {line.number}, to {run.point_name(line.number)}: {wording.concern(concern, run.plan)}"
          </Flag>
        }
      }
    }
  </section>
  if @renaming is some(number) {
    <RenamePoint run={run} number={number} on.close={@renaming = none}/>
  }
  if @renaming_shot is some((at, seen)) {
    <RenameShot at={at} seen={seen} on.close={@renaming_shot = none}/>
  }
}

view Flag(children: view()) {
  <p class="flag"><Icon name={icons.flag}/>" " children()</p>
}

view Cell(run: Run, number: Int, points: [Point], field: Str, on.rename) {
  point: read Point? = points.get(number)

  if field == "number" {
    <Name run={run} number={number} on.rename={on.rename()}/>
    if not flags(run, points, number).is_empty() {
      <span class="flag"><Icon name={icons.flag}/></span>
    }
  } else if point is some(it) {
    <Figure point={it} field={field} units={run.plan.units} precision={run.plan.precision}/>
  } else if field == "Backsight" and run.stage is :foresight(back) {
    <Wires sight={back} units={run.plan.units}/>
  }
}

// The marks are named where their heights are entered, and the points between them here.
view Name(run: Run, number: Int, on.rename) {
  name = run.point_name(number)

  if number > 0 and not (run.is_closed() and number == run.setups.size) {
    <button class="link name" aria-label="Rename {name}" on.click={on.rename()}>{name}</button>
  } else {
    <span class="name">{name}</span>
  }
}

view Figure(point: Point, field: Str, units: Units, precision: Precision) {
  scale = units.height()

  match (field, point.setup, point.adjusted) {
    ("Backsight", some(setup), _) => <Wires sight={setup.back} units={units}/>
    ("Foresight", some(setup), _) => <Wires sight={setup.fore} units={units}/>
    ("Rise", some(setup), _) => <span class="rise">{scale.signed_number(setup.rise())}</span>
    ("Height", _, _) => <span class="height">{scale.number(point.height)}</span>
    ("Correction", some(_), some(adjusted)) => <span class="correction">
      {units.error().at(precision).signed_text(adjusted.correction)}
    </span>
    ("Adjusted", _, some(adjusted)) => <b class="adjusted">
      {scale.at(precision).number(adjusted.height)}
    </b>
    else => {}
  }
}

view Wires(sight: Sight, units: Units) {
  scale = units.height()

  <span class="wires">
    <small>{scale.number(sight.upper)}</small>
    <span>{scale.number(sight.middle)}</span>
    <small>{scale.number(sight.lower)}</small>
    <small class="distance">{units.distance().text(sight.distance())}</small>
  </span>
}

// A shot's figures have their own labels, since they're no part of their columns' sums.
view ShotCell(point: SidePoint, field: Str, units: Units, precision: Precision, on.rename) {
  scale = units.height()

  match (field, point.adjusted) {
    ("number", _) => {
      <button class="link name shot" aria-label="Rename {point.name}" on.click={on.rename()}>
        {point.name}
      </button>
      if not point.concerns.is_empty() { <span class="flag"><Icon name={icons.flag}/></span> }
    }
    ("Backsight", _) => {
      <small class="label">"Line of sight"</small>
      <span class="line-of-sight">{scale.number(point.line_of_sight)}</span>
    }
    ("Foresight", _) => {
      <small class="label">"Side shot"</small>
      <ShotWires shot={point.shot} units={units}/>
    }
    ("Height", _) => <span class="height">{scale.number(point.height)}</span>
    ("Adjusted", some(adjusted)) => <span class="adjusted">
      {scale.at(precision).number(adjusted)}
    </span>
    else => {}
  }
}

view ShotWires(shot: Shot, units: Units) {
  <span class="wires">
    if shot.outer is some(outer) {
      <small>{wording.shot_reading(outer.upper, shot, units)}</small>
    }
    <span>{wording.shot_reading(shot.middle, shot, units)}</span>
    if shot.outer is some(outer) {
      <small>{wording.shot_reading(outer.lower, shot, units)}</small>
    }
    if shot.distance() is some(distance) {
      <small class="distance">{units.distance().text(distance)}</small>
    }
  </span>
}

// The two lines are worked out separately, as they would be on paper.
view PageCheck(run: Run, last: Point) {
  scale = run.plan.units.height()
  (back, fore) = (route.back_total(run.setups), route.fore_total(run.setups))
  first = run.plan.start.height

  <dl class="page-check">
    <dt>"Backsights − foresights"</dt>
    <dd>"{scale.number(back)} − {scale.number(fore)} = {scale.signed_text(back - fore)}"</dd>
    <dt>"Last height − first"</dt>
    <dd>
      "{scale.number(last.height)} − {scale.number(first)} = {scale.signed_text(last.height - first)}"
    </dd>
  </dl>
}
