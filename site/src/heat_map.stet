// Every test's failure rate on every platform, shaded so that the trouble stands out.
import fields
import icons { Icon }
import extra/data_table { column }
import ./evidence
import ./odds { Tally }
import ./parts { TestName, smallest_page }
import ./rates
import ./saved
import ./story { Story }
import ./verdict { verdict_on }
import ./words

data Row { id: Text, name: Text }
Row is fields.Fields

// A platform's column needs a name that can't be mistaken for a field of Row.
fn field_for(platform: Str) -> Text { "on {platform}" }

// The keys are a story's id and a column's field.
fn tallies(stories: [Story]) -> Map<(Text, Text), Tally> {
  var found = Map<(Text, Text), Tally>()
  for story in stories {
    verdict = verdict_on(story, saved.diary.confidence)
    for standing in verdict.platforms() {
      found[(story.id, field_for(standing.platform))] = rates.observed(verdict, standing)
    }
  }

  found
}

pub view HeatMap(stories: [Story], on.rename) {
  live platforms = evidence.platforms(stories.flat_map(story => story.entries))
    .sorted_by(name => name.lower_ascii())
  live cells = tallies(stories)
  live columns = [column("name", "Test")][..]
    + @platforms.map(name => column(field_for(name), name, has_data: false))
  live table = data_table.table(
    stories.map(story => Row { id: story.id, name: story.name }),
    row => row.id,
    @columns,
    default_sort: "name",
  )

  if @platforms.is_empty() { return }
  <section>
    <header>
      <hgroup>
        <h2>"Where failures concentrate"</h2>
        <p>
          "How often each test has failed on each platform. Runs that count toward a fix are left out."
        </p>
      </hgroup>
      <button on.click={on.rename()}><Icon name={icons.pencil}/>"Rename a platform"</button>
    </header>
    <data_table.Table table={@table} label="Failure rates" class="heat-map">
      view cell(row, field) {
        if field == "name" {
          <a href="?test={row.id}"><TestName name={row.name}/></a>
        } else {
          <Heat seen={@cells.get((row.id, field)) else Tally {}}/>
        }
      }
    </data_table.Table>
    if @table.records.size > smallest_page { <data_table.Footer table={@table}/> }
  </section>
}

view Heat(seen: Tally) {
  <span class="heat level-{level(seen)}">
    if seen.runs() == 0 {
      "Not run"
    } else {
      <strong>{words.rate(seen)}</strong><small>" {words.fraction(seen)}"</small>
    }
  </span>
}

fn level(seen: Tally) -> Int {
  if seen.failures == 0 { return 0 }
  1 + [0.01, 0.04, 0.1].count(threshold => rates.rate(seen) >= threshold)
}
