// A run as a CSV file: a row for each point and each side shot, and then the run's details and its
// verdict.
import csv
import ./rules/checks { Concern }
import ./rules/lines
import ./rules/points { Point }
import ./rules/run { Run }
import ./rules/side_points { SidePoint }
import ./rules/sight { Sight }
import ./rules/units { Scale, Units }
import ./wording

const headings = "Point,Back upper,Backsight,Back lower,Back distance,"
  + "Fore upper,Foresight,Fore lower,Fore distance,Rise,Height,Correction,Adjusted height,Flags"

// Only a run with side shots has these.
const shot_headings: List<Text> = [
  "Side upper", "Side shot", "Side lower", "Side distance", "Line of sight",
]

const months =
  "january february march april may june july august september october november december"

pub fn of(run: Run) -> Text {
  var writer = csv.Writer.for_people(',')
  (route, shots) = (points.of(run), side_points.of(run))
  more_headings: List<Text> = if shots.is_empty() { [] } else { shot_headings }
  writer.write_row(headings.split(',').map(heading => Text(heading)) + more_headings)
  for line in lines.of(run) {
    if line.is_shot {
      write_named(edit writer, shot_row(shots[line.number], run))
    } else if route.get(line.number) is some(point) {
      write_named(edit writer, point_row(point, run) + blanks(more_headings.size))
    } else if run.stage is :foresight(back) {
      write_named(edit writer, backsight_row(back, run) + blanks(more_headings.size))
    }
  }

  writer.write_row(["", ""])
  write_named(edit writer, ["Run", run.plan.title], name_at: 1)
  for (label, value) in details(run) { writer.write_row([label, value]) }

  "\u{feff}{writer.take_text()}"  // Excel needs this mark to read UTF-8.
}

// Writes a row in which one cell is the crew's own words, which have to stay as they are. The
// library's :words lets DEC 5 become a date, and its :codes would put a ' before every TP 1.
fn write_named(edit writer: csv.Writer, cells: [Text], name_at: Size = 0) {
  var kinds = List.filled(cells.size, csv.ColumnFormat.general)
  kinds[name_at] = if spells_a_date(cells[name_at]) { :codes } else { :words }
  writer.write_row_with_nulls(cells, [], kinds)
}

// Whether a name has words, and each is a month, AM or PM.
fn spells_a_date(name: Str) -> Bool {
  var letters = name.lower_ascii()
  for mark in "0123456789-/.,:".chars { letters = letters.replace("{mark}", " ") }

  words = letters.words().list()
  not words.is_empty() and words.all(word => word is "am" | "pm" or is_month(word))
}

fn is_month(word: Str) -> Bool {
  word.size >= 3 and months.words().any(month => month.starts_with(word))
}

// A spreadsheet doesn't take a typographer's minus for a number.
fn cell(amount: Int?, scale: Scale) -> Text {
  scale.number(amount else return "").replace("−", "-")
}

fn blanks(count: Size) -> List<Text> { List.filled(count, Text("")) }

fn sight_cells(sight: Sight?, units: Units) -> List<Text> {
  [sight?.upper, sight?.middle, sight?.lower].map(reading => cell(reading, units.height()))
    + [cell(sight?.distance(), units.distance())]
}

fn flags_cell(concerns: [Concern], run: Run) -> Text {
  concerns.map(concern => wording.concern(concern, run.plan)).join(" ")
}

fn point_row(point: Point, run: Run) -> List<Text> {
  units = run.plan.units
  results: List<Text> = [
    cell(point.setup?.rise(), units.height()),
    cell(point.height, units.height()),
    cell(point.adjusted?.correction, units.height().at(run.plan.precision)),
    cell(point.adjusted?.height, units.height().at(run.plan.precision)),
    flags_cell(point.concerns, run),
  ]

  [point.name]
    + sight_cells(point.setup?.back, units)
    + sight_cells(point.setup?.fore, units)
    + results
}

// A setup that's half done has no foresight yet, and so no rise, heights or correction.
fn backsight_row(back: Sight, run: Run) -> List<Text> {
  [run.point_name(run.setups.size + 1)]
    + sight_cells(back, run.plan.units)
    + sight_cells(none, run.plan.units)
    + ["", "", "", "", flags_cell(run.backsight_concerns(), run)]
}

// A shot has no rise or correction, so that those columns add up to the route's.
fn shot_row(point: SidePoint, run: Run) -> List<Text> {
  (shot, units) = (point.shot, run.plan.units)
  results: List<Text> = [
    "",
    cell(point.height, units.height()),
    "",
    cell(point.adjusted, units.height().at(run.plan.precision)),
    flags_cell(point.concerns, run),
  ]

  wires = [shot.outer?.upper, some(shot.middle), shot.outer?.lower].map(
    wire => wording.shot_reading(wire else return "", shot, units).replace("−", "-")
  )

  [point.name]
    + sight_cells(none, units)
    + sight_cells(none, units)
    + results
    + wires
    + [cell(shot.distance(), units.distance()), cell(point.line_of_sight, units.height())]
}

fn details(run: Run) -> List<(Text, Text)> {
  units = run.plan.units
  var rows: List<(Text, Text)> = [
    ("Date", "{run.date}"),
    ("Units", units.name),
    ("Tolerance", run.plan.tolerance.describe(units)),
  ]

  if run.replaced_tolerance() is some(first) {
    rows.push(("Tolerance when first closed", first.describe(units)))
  }

  if run.stage is :closed(ending) and run.closure() is some(closure) {
    rows.push(("Known closing height", cell(run.mark_at(ending).height, units.height())))
    rows.push(("Closing error", cell(closure.error, units.height())))
    rows.push(("Error allowed", cell(closure.allowance, units.height().fine())))
    rows.extend(wording.cautions(run))
  }

  rows.push(("Result", wording.verdict(run.closure())))
  rows
}
