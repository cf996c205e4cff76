// Every entry of a story, with the newest attempt first.
import icons { Icon }
import locale
import ./chapters { Chapter, Line }
import ./folding { Item, fold }
import ./saved
import ./story { Entry }
import ./verdict { Stage }
import ./words

pub view Ledger(story_id: Str, lines: [Line], stage: Stage) {
  var open_folds = Set<Text>()
  var corrected: Entry? = none
  live all = chapters.by_attempt(lines)

  // A correction can move an entry out of a fold or into one, and the focus goes with it.
  task follow_correction {
    restart on @corrected

    id = @corrected?.id else return
    for item in fold(lines) {
      if item.is_fold() and item.lines.any(line => line.entry.id == id) {
        _ = @open_folds.add(item.id)
      }
    }

    Window.focus("correct-{id}")
  }

  fn toggle(fold_id: Str) {
    if not @open_folds.add(fold_id) { _ = @open_folds.swap_remove(fold_id) }
  }

  <div class="ledger">
    for chapter in @all.reversed() if not chapter.lines.is_empty() {
      <article class="sheet">
        <h3>
          <span>
            if chapter.number == 0 { "Before any fix" } else { "Fix {chapter.number}" }
          </span>
          if chapter.number > 0 {
            <small>
              {words.outcome(chapter, if chapter.number == @all.size - 1 { stage } else { none })}
            </small>
          }
        </h3>
        <ol>
          for item in fold(chapter.lines).reversed() {
            if item.is_fold() {
              <Fold item={item} is_open={@open_folds.has(item.id)} on.toggle={toggle(item.id)}>
                for line in item.lines.reversed() key line.entry.id {
                  <Row story_id={story_id} line={line} on.correct={@corrected = line.entry}/>
                }
              </Fold>
            } else {
              <Row
                story_id={story_id}
                line={item.last()}
                on.correct={@corrected = item.last().entry}
              />
            }
          }
        </ol>
      </article>
    }
  </div>
}

view Fold(item: Item, is_open: Bool, children: view(), on.toggle) {
  <li class="fold role-{item.last().role.name}">
    <time>
      "{locale.moment_date(item.first().entry.at)} to "
      <br/> {locale.moment_date(item.last().entry.at)}
    </time>
    <div class="what">
      <p>
        <strong>{words.item_title(item)}</strong>
        <span class="muted">" · {item.lines.size} batches"</span>
      </p>
    </div>
    <span class="role">{item.last().role.label}</span>
    <button
      class="ghost icon small"
      aria-label="Entries: {words.item_title(item)}"
      aria-expanded={is_open}
      data-tip={if is_open { "Hide its entries" } else { "Show each entry" }}
      on.click={on.toggle()}
    >
      <Icon name={if is_open { icons.chevron_up } else { icons.chevron_down }}/>
    </button>
    if is_open { <ol>children()</ol> }
  </li>
}

view Row(story_id: Str, line: Line, on.correct) {
  entry = line.entry

  <li class="role-{line.role.name}">
    <time>{locale.moment_date(entry.at)}<small>" {locale.moment_time(entry.at)}"</small></time>
    <div class="what">
      <p>
        <strong>{words.title(entry)}</strong>
        if not entry.author.is_empty() { <span class="muted">" · {entry.author}"</span> }
      </p>
      if entry.event is :batch(_) and not entry.note.is_empty() {
        <p class="remark">{entry.note}</p>
      }
    </div>
    <span class="role">{line.role.label}</span>
    <StrikeButton story_id={story_id} entry={entry} on.correct={on.correct()}/>
  </li>
}

view StrikeButton(story_id: Str, entry: Entry, on.correct) {
  fn correct() {
    saved.set_struck(story_id, entry.id, not entry.is_struck())
    on.correct()
  }

  verb = if entry.is_struck() { "Restore" } else { "Strike out" }

  <button
    id="correct-{entry.id}"
    class="ghost icon small"
    aria-label="{verb}: {words.title(entry)}"
    data-tip={if entry.is_struck() { "Restore this entry" } else { "Strike out a mistake" }}
    on.click={correct()}
  >
    <Icon name={if entry.is_struck() { icons.undo_2 } else { icons.strikethrough }}/>
  </button>
}
