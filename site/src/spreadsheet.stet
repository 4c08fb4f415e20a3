// A run as a CSV file: a row for each line of its book, and then its details and its verdict.
import csv
import ./rules/lines { Line }
import ./rules/plan { Plan }
import ./rules/points
import ./rules/run { Run }
import ./rules/shot { Shot }
import ./rules/sight { Reading, Sight }
import ./rules/units { Scale, Units }
import ./wording

// These are in the file's order. A run with no side shots leaves out the columns for them.
table Column      | heading: Str      | is_for_shots: Bool {
  point           | "Point"           | false
  back_upper      | "Back upper"      | false
  backsight       | "Backsight"       | false
  back_lower      | "Back lower"      | false
  back_distance   | "Back distance"   | false
  fore_upper      | "Fore upper"      | false
  foresight       | "Foresight"       | false
  fore_lower      | "Fore lower"      | false
  fore_distance   | "Fore distance"   | false
  rise            | "Rise"            | false
  height          | "Height"          | false
  correction      | "Correction"      | false
  adjusted_height | "Adjusted height" | false
  flags           | "Flags"           | false
  side_upper      | "Side upper"      | true
  side_shot       | "Side shot"       | true
  side_lower      | "Side lower"      | true
  side_distance   | "Side distance"   | true
  line_of_sight   | "Line of sight"   | true
}

pub fn of(run: Run) -> Text {
  var writer = csv.Writer.for_people(',')
  columns = Column.all.filter(column => not (column.is_for_shots and run.shots.is_empty()))
  writer.write_row(columns.map(column => Text(column.heading)))
  for line in lines.of(run, points.of(run)) {
    figures = Figures.of(line)
    write_named(edit writer, columns.map(column => cell(column, line, figures, run.plan)))
  }

  writer.write_row(["", ""])
  write_named(edit writer, ["Run", run.plan.title], name_at: 1)
  for (label, value) in details(run) { writer.write_row([label, value]) }

  "\u{feff}{writer.take_text()}"  // Excel needs this mark to read UTF-8.
}

// A line's figures. The cells of those that it lacks are left empty.
data Figures {
  back: Sight? = none,
  fore: Sight? = none,
  rise: Int? = none,
  height: Int? = none,
  correction: Int? = none,
  adjusted_height: Int? = none,
  shot: Shot? = none,
  line_of_sight: Int? = none,
}

fn Figures.of(line: Line) -> Figures {
  match line {
    :point(point) => Figures {
      back: point.setup?.back,
      fore: point.setup?.fore,
      rise: point.setup?.rise(),
      height: point.height,
      correction: point.adjusted?.correction,
      adjusted_height: point.adjusted?.height,
    }
    :half_setup(setup) => Figures { back: setup.back }

    // A shot has no rise or correction, so that those columns add up to the route's.
    :shot(_, point) => Figures {
      height: point.height,
      adjusted_height: point.adjusted,
      shot: point.shot,
      line_of_sight: point.line_of_sight,
    }
  }
}

fn cell(column: Column, line: Line, figures: Figures, plan: Plan) -> Text {
  height = plan.units.height()
  match column {
    :point => line.name()
    :back_upper => number(figures.back?.upper, height)
    :backsight => number(figures.back?.middle, height)
    :back_lower => number(figures.back?.lower, height)
    :back_distance => number(figures.back?.distance(), plan.units.distance())
    :fore_upper => number(figures.fore?.upper, height)
    :foresight => number(figures.fore?.middle, height)
    :fore_lower => number(figures.fore?.lower, height)
    :fore_distance => number(figures.fore?.distance(), plan.units.distance())
    :rise => number(figures.rise, height)
    :height => number(figures.height, height)
    :correction => number(figures.correction, height.at(plan.precision))
    :adjusted_height => number(figures.adjusted_height, height.at(plan.precision))
    :flags => line.concerns().map(concern => wording.concern(concern, plan)).join(" ")
    :side_upper => shot_reading(figures.shot?.outer?.upper, figures.shot, plan.units)
    :side_shot => shot_reading(figures.shot?.middle, figures.shot, plan.units)
    :side_lower => shot_reading(figures.shot?.outer?.lower, figures.shot, plan.units)
    :side_distance => number(figures.shot?.distance(), plan.units.distance())
    :line_of_sight => number(figures.line_of_sight, height)
  }
}

fn number(amount: Int?, scale: Scale) -> Text { with_hyphen(scale.number(amount else return "")) }

fn shot_reading(reading: Reading?, shot: Shot?, units: Units) -> Text {
  with_hyphen(wording.shot_reading(reading else return "", shot else return "", units))
}

// A spreadsheet doesn't take a typographer's minus for a number.
fn with_hyphen(figure: Str) -> Text { figure.replace("−", "-") }

fn details(run: Run) -> List<(Text, Text)> {
  units = run.plan.units
  var rows: List<(Text, Text)> = [
    ("Date", "{run.date}"),
    ("Units", units.name),
    ("Tolerance", run.plan.tolerance.describe(units)),
  ]

  if run.replaced_tolerance() is some(first) {
    rows.push(("Tolerance when first closed", first.describe(units)))
  }

  if run.stage is :closed(ending) and run.closure() is some(closure) {
    rows.push(("Known closing height", number(run.mark_at(ending).height, units.height())))
    rows.push(("Closing error", number(closure.error, units.height())))
    rows.push(("Error allowed", number(closure.allowance, units.height().fine())))
    rows.extend(wording.cautions(run))
  }

  rows.push(("Result", wording.verdict(run.closure())))
  rows
}

// Writes a row in which one cell is the crew's own words, which have to stay as they are. The
// library's :words lets DEC 5 become a date, and its :codes would put a ' before every TP 1.
fn write_named(edit writer: csv.Writer, cells: [Text], name_at: Size = 0) {
  var kinds = List.filled(cells.size, csv.ColumnFormat.general)
  kinds[name_at] = if spells_a_date(cells[name_at]) { :codes } else { :words }
  writer.write_row_with_nulls(cells, [], kinds)
}

const months =
  "january february march april may june july august september october november december"

// Whether a name has words, and each is a month, AM or PM.
fn spells_a_date(name: Str) -> Bool {
  var letters = name.lower_ascii()
  for mark in "0123456789-/.,:".chars { letters = letters.replace("{mark}", " ") }

  words = letters.words().list()
  not words.is_empty() and words.all(word => word is "am" | "pm" or is_month(word))
}

fn is_month(word: Str) -> Bool {
  word.size >= 3 and months.words().any(month => month.starts_with(word))
}
