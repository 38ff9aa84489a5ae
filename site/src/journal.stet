// The record of the seasons that have been played.
import fields
import extra/data_table { column }
import ./play
import ./rules/game { Report, report_on }

data Entry { season: Int, fed: Text, mouthfuls: Int, steps: Int, per_step: F64, trampled: Int }
pub Entry is fields.Fields

fn entry_for(index: Int, report: Report) -> Entry {
  Entry {
    season: index + 1,
    fed: "{report.fed} of {report.herd}",
    mouthfuls: report.mouthfuls,
    steps: report.steps,
    per_step: report.mouthfuls_per_step(),
    trampled: report.trampled,
  }
}

pub view Journal() {
  // A season that's over isn't saved until Next season, since Replan can still take it back.
  live unsaved: List<Report> = if play.phase is :over { [report_on(play.shown)] } else { [] }
  live reports = play.game.journal + @unsaved
  live entries = List.filled_by(@reports.size, index => entry_for(index, @reports[index]))
  live columns = [
    column("season", "Season"),
    column("fed", "Fed"),
    column("mouthfuls", "Mouthfuls", numeric: true),
    column("steps", "Steps", numeric: true),
    column("per_step", "Per step", numeric: true),
    column("trampled", "Trampled", numeric: true),
  ]
  live table = data_table.table(@entries, entry => "{entry.season}", @columns, is_paged: false)

  if @reports.find_where(report => report.is_triumph()) is some(index) {
    <p class="success">"You first fed all nine in season {index + 1}."</p>
  }
  <data_table.Table
    table={@table}
    label="Seasons"
    empty="Each season is written here once it's over."
    style.max-height="60vh"
  >
    view cell(entry, field) {
      if field == "per_step" {
        "{entry.per_step.to_fixed(2)}"
      } else {
        "{@table.cell_text(entry, field)}"
      }
    }
  </data_table.Table>
}
