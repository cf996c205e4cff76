// A story in a few lines of Markdown, to paste into an issue or a pull request.
import ./chapters
import ./evidence { Standing }
import ./rates
import ./story { Story }
import ./verdict { Verdict }
import ./words

pub fn summary_of(story: Story, verdict: Verdict) -> Text {
  paragraphs = [
    "`{story.name}`: **{verdict.stage.label}**",
    "{words.headline(verdict)}. {words.explanation(verdict)}",
    verdict.platforms().map(standing => platform_line(verdict, standing)).join("\n"),
    attempt_lines(story, verdict).join("\n"),
  ]
  paragraphs.filter(paragraph => not paragraph.is_empty()).join("\n\n")
}

fn platform_line(verdict: Verdict, standing: Standing) -> Text {
  failed = "- {standing.platform}: {words.fraction(rates.observed(verdict, standing))} failed"
  if not standing.has_failed() { return "{failed}, so passes here are no evidence." }
  "{failed}. The clean streak is {standing.clean.with_commas()} ({words.chance(standing.luck())} by luck)."
}

fn attempt_lines(story: Story, verdict: Verdict) -> List<Text> {
  all = chapters.by_attempt(chapters.lines(story, verdict))
  all[1..].map(chapter => {
    outcome =
      words.outcome(chapter, if chapter.number == all.size - 1 { verdict.stage } else { none })
    "{chapter.number}. {words.title(chapter.lines[0].entry)}: {outcome}."
  })
}
