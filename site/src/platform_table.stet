// A test's failure rate and clean streak on each platform.
import fields
import extra/data_table { column }
import ./evidence { Standing }
import ./odds { Chance, Tally }
import ./parts { Progress, smallest_page }
import ./rates
import ./verdict { Verdict }
import ./words

// The fields that are optional are none where the test has never failed.
data Row { platform: Text, seen: Tally, rate: F64, clean: Int, needed: Int?, luck: Chance? }
Row is fields.Fields

fn row_for(verdict: Verdict, standing: Standing) -> Row {
  seen = rates.observed(verdict, standing)
  Row {
    platform: standing.platform,
    seen,
    rate: rates.rate(seen),
    clean: standing.clean,
    needed: if standing.has_failed() { verdict.needed_on(standing) } else { none },
    luck: if standing.has_failed() { standing.luck() } else { none },
  }
}

pub view PlatformTable(verdict: Verdict) {
  live rows = verdict.platforms().map(standing => row_for(verdict, standing))
  live columns = [
    column("platform", "Platform"),
    column("seen.failures", "Failed"),
    column("rate", "Rate and likely range"),
    column("clean", "Clean streak"),
    column("needed", "A fix needs"),
    column("luck", "By luck"),
  ]
  live table = data_table.table(@rows, row => row.platform, @columns, default_sort: "-rate")
  live scale = @rows.map(row => rates.likely_range(row.seen).1).max() else 1.0

  <data_table.Table table={@table} label="Platforms" class="platforms">
    view cell(row, field) {
      match field {
        "platform" => <strong>{row.platform}</strong>
        "seen.failures" => "{words.fraction(row.seen)}"
        "rate" => <RateBar seen={row.seen} scale={@scale}/>
        "clean" => "{row.clean.with_commas()}"
        "needed" => <Needed row={row} is_on_trial={verdict.has_standing_fix()}/>
        else => if row.luck is some(luck) {
          {words.chance(luck)}
        } else {
          <span class="muted">"No evidence"</span>
        }
      }
    }
  </data_table.Table>
  if @table.records.size > smallest_page { <data_table.Footer table={@table}/> }
}

// `scale` is the rate at the bar's far end.
view RateBar(seen: Tally, scale: F64) {
  (low, high) = rates.likely_range(seen)

  <span class="rate" class.has-failed={seen.failures > 0}>
    <span class="bar" aria-hidden="true">
      <span
        class="range"
        style.left="{share(low, scale)}%"
        style.width="{share(high - low, scale)}%"
      ></span>
      <span class="dot" style.left="{share(rates.rate(seen), scale)}%"></span>
    </span>
    <span class="digits">
      <strong>{words.rate(seen)}</strong><small>" ({words.range(seen)})"</small>
    </span>
  </span>
}

fn share(rate: F64, scale: F64) -> Int { (rate / scale * 100.0).round().to_int_clamped(0, 100) }

view Needed(row: Row, is_on_trial: Bool) {
  if row.needed is some(needed) {
    <span class="needed" class.is-met={row.clean >= needed}>
      if is_on_trial { <Progress done={row.clean} needed={needed}/> }
      <span>{needed.with_commas()}</span>
    </span>
  } else {
    <span class="muted">"Never failed here"</span>
  }
}
