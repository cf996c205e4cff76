// Every entry of a story, with the newest attempt first.
import icons { Icon }
import locale
import ./chapters { Chapter, Line }
import ./saved
import ./story { Entry }
import ./verdict { Stage }
import ./words

pub view Ledger(story_id: Str, lines: [Line], stage: Stage) {
  live all = chapters.by_attempt(lines)

  <div class="ledger">
    for chapter in @all.reversed() if not chapter.lines.is_empty() {
      <article class="sheet">
        <h3>
          <span>
            if chapter.number == 0 { "Before any fix" } else { "Fix {chapter.number}" }
          </span>
          if chapter.number > 0 {
            <small>
              {words.outcome(chapter, if chapter.number == @all.size - 1 { stage } else { none })}
            </small>
          }
        </h3>
        <ol>
          for line in chapter.lines.reversed() key line.entry.id {
            <Row story_id={story_id} line={line}/>
          }
        </ol>
      </article>
    }
  </div>
}

view Row(story_id: Str, line: Line) {
  entry = line.entry

  <li class="role-{line.role.name}">
    <time>{locale.moment_date(entry.at)}<small>" {locale.moment_time(entry.at)}"</small></time>
    <div class="what">
      <p>
        <strong>{words.title(entry)}</strong>
        if not entry.author.is_empty() { <span class="muted">" · {entry.author}"</span> }
      </p>
      if entry.event is :batch(_) and not entry.note.is_empty() {
        <p class="remark">{entry.note}</p>
      }
    </div>
    <span class="role">{line.role.label}</span>
    <StrikeButton story_id={story_id} entry={entry}/>
  </li>
}

view StrikeButton(story_id: Str, entry: Entry) {
  verb = if entry.is_struck() { "Restore" } else { "Strike out" }

  <button
    class="ghost icon small"
    aria-label="{verb}: {words.title(entry)}"
    data-tip={if entry.is_struck() { "Restore this entry" } else { "Strike out a mistake" }}
    on.click={saved.set_struck(story_id, entry.id, not entry.is_struck())}
  >
    <Icon name={if entry.is_struck() { icons.undo_2 } else { icons.strikethrough }}/>
  </button>
}
