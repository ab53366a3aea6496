// Each gong's forecast. After a push, its timing fills in as the run goes, with stars at the end.
import fields
import icons { Icon }
import extra/data_table

import ../rules/puzzle { DesertNumber }
import ../rules/score { Timing, Verdict }
import ../state/address
import ../state/game
import ../state/outcome
import ../state/playback

data GongRow { beat: Int, rang_on: Text = "–", verdict: Text = "–", tone: Text = "" }
GongRow is fields.Fields

live is_forecast = not playback.is_pushed

fn row_for(timing: Timing) -> GongRow {
  is_known = @is_forecast or timing.has_rung(playback.now) or outcome.is_over
  if not is_known { return GongRow { beat: timing.beat } }
  verdict = timing.verdict()
  GongRow {
    beat: timing.beat,
    rang_on: timing.beat_rung() else "–",
    verdict: verdict.label,
    tone: verdict.name,
  }
}

table summary(stars: Int) -> Str {
  0    => "Some gongs stayed silent"
  1    => "They all rang"
  2    => "All on the beat!"
  else => "Perfect time!"
}

pub view Results() {
  live heading = if @is_forecast { "Forecast" } else { "Rang on" }
  live label = if @is_forecast { "Each gong's forecast" } else { "When each gong rang" }
  live columns = [
    data_table.column("beat", "Gong", sortable: false),
    data_table.column("rang_on", @heading, sortable: false, numeric: true),
    data_table.column("verdict", "Timing", sortable: false),
  ]
  live rows = outcome.timings.map(timing => row_for(timing))
  live gongs = data_table.table(@rows, row => "{row.beat}", @columns)

  <section class="results" class.foreseen={@is_forecast}>
    <data_table.Table table={@gongs} label={@label} cards={false}>
      view cell(row, field) {
        match field {
          "beat" => <span class="coin">"{row.beat}"</span>
          "rang_on" => "{row.rang_on}"
          else => <span class="verdict" data-verdict={row.tone}>{row.verdict}</span>
        }
      }
    </data_table.Table>
    <div class="outcome" role="status">
      if outcome.is_over {
        <Stars count={outcome.stars}/>
        <strong>{summary(outcome.stars)}</strong>
      } else if @is_forecast and not game.is_bare {
        <span class="muted">"A forecast. Only a push earns stars."</span>
      } else {
        <span class="muted">"Ring each gong on its beat."</span>
      }
    </div>
    if outcome.is_over and outcome.stars >= 2 and DesertNumber.of(game.number + 1) is some(next) {
      <button class="onward" on.click={address.go_to(next)}>
        "On to desert {next}"<Icon name={icons.arrow_right}/>
      </button>
    }
  </section>
}

pub view Stars(count: Int) {
  <span class="stars" role="img" aria-label="{count} of 3 stars">
    for star in 1..=3 {
      <span class.earned={star <= count}><Icon name={icons.star}/></span>
    }
  </span>
}
