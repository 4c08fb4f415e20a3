// The order of the lines in the book and in the spreadsheet.
import fields
import ./run { Run }

// A line is for the point with this number, or for the shot at this position. A setup that's half
// done has a line, but no point yet.
pub data Line { number: Int, is_shot: Bool = false }
pub Line is fields.Fields

pub fn Line.id(self) -> Text { "{if @is_shot { "shot" } else { "point" }}-{@number}" }

// Each shot comes between its setup's two points.
pub fn of(run: Run) -> List<Line> {
  var lines = List<Line>(), next_shot = 0
  for number in 0..=run.sight_count().ceil_div(2) {
    lines.push(Line { number })
    while run.shots.get(next_shot)?.setup == number {
      lines.push(Line { number: next_shot, is_shot: true })
      next_shot += 1
    }
  }

  lines
}
