// Draws a run's book, which is its table of readings: a line for each point and each side shot, and
// below them the surveyor's check of the sums.
import fields
import icons { Icon }
import extra/data_table
import ../rules/lines { HalfSetup, Line }
import ../rules/points { Point }
import ../rules/route
import ../rules/run { Run }
import ../rules/shot { Shot }
import ../rules/side_points { SidePoint }
import ../rules/sight { Sight }
import ../rules/units { Precision, Units }
import ../wording
import ./rename { RenamePoint, RenameShot }

table Column | heading: Str | needs_adjustment: Bool {
  point      | "Point"      | false
  backsight  | "Backsight"  | false
  foresight  | "Foresight"  | false
  rise       | "Rise"       | false
  height     | "Height"     | false
  correction | "Correction" | true
  adjusted   | "Adjusted"   | true
}

// The table knows each column by its case's name, and leaves every cell for the views here to draw.
fn Column.for_table(self) -> data_table.Column {
  cell_class: HtmlName? = if self == :point { "wrap" } else { none }
  data_table.column(@name, @heading, numeric: true, cell_class: cell_class, has_data: false)
}

fn columns(is_adjusted: Bool) -> List<data_table.Column> {
  Column.all
    .filter(column => is_adjusted or not column.needs_adjustment)
    .map(column => column.for_table())
}

pub view Ledger(run: Run, points: List<Point>) {
  var renaming: Line? = none
  live shown_lines = lines.of(run, points)

  <section class="leaf ledger">
    <h2>"The book"</h2>
    <Lines
      shown={@shown_lines}
      units={run.plan.units}
      precision={run.plan.precision}
      on.rename={@renaming = value}
    />
    if run.setups.is_empty() {
      <p class="muted">
        "Each setup adds a line here, for the point that it carries the height to."
      </p>
    } else {
      <PageCheck run={run} last={points[run.setups.size]}/>
    }
    for line in @shown_lines key line.id() {
      for i, concern in line.concerns() key i {
        <p class="flag">
          <Icon name={icons.flag}/>" {what_was_read(line)}: {wording.concern(concern, run.plan)}"
        </p>
      }
    }
  </section>
  match @renaming {
    some(:point(Point { number, .. }) | :half_setup(HalfSetup { number, .. })) => <RenamePoint
      run={run}
      number={number}
      on.close={@renaming = none}
    />
    some(:shot(at, _)) => <RenameShot run={run} at={at} on.close={@renaming = none}/>
    none => {}
  }
}

fn what_was_read(line: Line) -> Text {
  match line {
    :point(point) => "Setup {point.number}, to {point.name}"
    :half_setup(setup) => "Setup {setup.number}, to {setup.name}"
    :shot(_, point) => "Side shot to {point.name}"
  }
}

// The table reads every field of its rows at each change, which is slow for whole lines. So it's
// given just their ids, in the same order.
data Row { id: Text }
Row is fields.Fields

// This doesn't take the run, and nor does the handler that it's given. Otherwise every line would
// compare the whole run with the last, at each change.
view Lines(shown: List<Line>, units: Units, precision: Precision, on.rename: Line) {
  live rows = shown.map(line => Row { id: line.id() })
  live is_adjusted = shown.any(line => line is :point(point) and point.adjusted is not none)
  live shown_columns = columns(@is_adjusted)
  live table = data_table.table(@rows, row => row.id, @shown_columns, is_paged: false)

  <data_table.Table table={@table} label="The book" cards={false} class="pin-first">
    // The book is read straight down the page, so every line is drawn, and not just those in view.
    view body() {
      for position in @table.positions {
        row = @table.row_at(position) else continue
        line = shown[position]
        <data_table.TableRow table={@table} index={position} row={row}>
          view cell(_, field) {
            column = Column.from_name(field) else panic("the table has only these columns")
            match (column, line) {
              (:point, _) => <Name line={line} on.rename={on.rename(line)}/>
              (_, :point(point)) => <PointFigure
                point={point}
                column={column}
                units={units}
                precision={precision}
              />
              (_, :shot(_, point)) => <ShotFigure
                point={point}
                column={column}
                units={units}
                precision={precision}
              />
              (:backsight, :half_setup(setup)) => <Wires sight={setup.back} units={units}/>
              (_, :half_setup(_)) => {}
            }
          }
        </data_table.TableRow>
      }
    }
  </data_table.Table>
}

// The marks are named where their heights are entered, and everything else here.
view Name(line: Line, on.rename) {
  name = line.name()

  if line is :point(point) and point.is_mark {
    <span class="name">{name}</span>
  } else {
    <button
      class="link name"
      class.shot={line is :shot(_, _)}
      aria-label="Rename {name}"
      on.click={on.rename()}
    >
      {name}
    </button>
  }
  if not line.concerns().is_empty() { <span class="flag"><Icon name={icons.flag}/></span> }
}

view PointFigure(point: Point, column: Column, units: Units, precision: Precision) {
  scale = units.height()

  match (column, point.setup, point.adjusted) {
    (:backsight, some(setup), _) => <Wires sight={setup.back} units={units}/>
    (:foresight, some(setup), _) => <Wires sight={setup.fore} units={units}/>
    (:rise, some(setup), _) => <span class="rise">{scale.signed_number(setup.rise())}</span>
    (:height, _, _) => <span class="height">{scale.number(point.height)}</span>
    (:correction, some(_), some(adjusted)) => <span class="correction">
      {units.error().at(precision).signed_text(adjusted.correction)}
    </span>
    (:adjusted, _, some(adjusted)) => <b class="adjusted">
      {scale.at(precision).number(adjusted.height)}
    </b>
    else => {}
  }
}

view Wires(sight: Sight, units: Units) {
  scale = units.height()

  <span class="wires">
    <small>{scale.number(sight.upper)}</small>
    <span>{scale.number(sight.middle)}</span>
    <small>{scale.number(sight.lower)}</small>
    <small class="distance">{units.distance().text(sight.distance())}</small>
  </span>
}

// A shot's figures have their own labels, since they're no part of their columns' sums.
view ShotFigure(point: SidePoint, column: Column, units: Units, precision: Precision) {
  scale = units.height()

  match (column, point.adjusted) {
    (:backsight, _) => {
      <small class="label">"Line of sight"</small>
      <span class="line-of-sight">{scale.number(point.line_of_sight)}</span>
    }
    (:foresight, _) => {
      <small class="label">"Side shot"</small>
      <ShotWires shot={point.shot} units={units}/>
    }
    (:height, _) => <span class="height">{scale.number(point.height)}</span>
    (:adjusted, some(adjusted)) => <span class="adjusted">
      {scale.at(precision).number(adjusted)}
    </span>
    else => {}
  }
}

view ShotWires(shot: Shot, units: Units) {
  <span class="wires">
    if shot.outer is some(outer) {
      <small>{wording.shot_reading(outer.upper, shot, units)}</small>
    }
    <span>{wording.shot_reading(shot.middle, shot, units)}</span>
    if shot.outer is some(outer) {
      <small>{wording.shot_reading(outer.lower, shot, units)}</small>
    }
    if shot.distance() is some(distance) {
      <small class="distance">{units.distance().text(distance)}</small>
    }
  </span>
}

// The two lines are worked out separately, as they would be on paper.
view PageCheck(run: Run, last: Point) {
  scale = run.plan.units.height()
  (back, fore) = (route.back_total(run.setups), route.fore_total(run.setups))
  first = run.plan.start.height

  <dl class="page-check">
    <dt>"Backsights − foresights"</dt>
    <dd>"{scale.number(back)} − {scale.number(fore)} = {scale.signed_text(back - fore)}"</dd>
    <dt>"Last height − first"</dt>
    <dd>
      "{scale.number(last.height)} − {scale.number(first)} = {scale.signed_text(last.height - first)}"
    </dd>
  </dl>
}
