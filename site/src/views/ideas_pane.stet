import icons { Icon }
import unicode
import ../rules/matching { Key }
import ../state/desk
import ../state/headings
import ../state/ideas { Split }
import ./theme_idea { ThemeIdea }

pub view IdeasPane() {
  <section class="pane ideas" aria-label="Ideas">
    <header><h2>"Ideas " <span class="count">{ideas.count}</span></h2></header>
    <div class="scroller" tabindex="-1">
      <h3>"Headings that could be split"</h3>
      for split in ideas.proposed_splits { <SplitIdea split={split}/> }
      if ideas.proposed_splits.is_empty() {
        <p class="muted">"When a heading's notes fall into clear groups, it will show here."</p>
      }
      <h3>"Themes that run across branches"</h3>
      for theme in ideas.all_themes {
        <ThemeIdea theme={theme} is_followed={desk.work.themes.has(theme.phrase)}/>
      }
      if ideas.all_themes.is_empty() {
        <p class="muted">
          "When a phrase keeps turning up in different branches, it will show here."
        </p>
      }
      <OwnTheme/>
      <p class="muted hint">
        "Click a heading in the outline to see its notes, and the words it has learned."
      </p>
    </div>
  </section>
}

view OwnTheme() {
  var phrase = ""

  live has_words = Key(@phrase).has_words()

  fn follow() {
    if not @has_words { return }
    ideas.follow(unicode.trim(@phrase))
    @phrase = ""
  }

  <form on.submit={follow()}>
    <input
      aria-label="A theme of your own"
      placeholder="A phrase of your own"
      value={edit @phrase}
    />
    <button disabled={not @has_words}>"Follow"</button>
  </form>
}

pub view SplitIdea(split: Split) {
  title = headings.tree.title(split.heading)

  <article class="slip idea split-idea tint-{headings.tint(split.heading)}">
    <header>
      <Icon name={icons.split}/>
      <p><strong>{title}</strong> " seems to be about {split.parts.size} things"</p>
      <button
        class="small"
        aria-label="Review the split of {title}"
        on.click={ideas.review(copy split)}
      >
        "Review"
      </button>
    </header>
    <ul>
      for i, part in split.parts key i {
        <li class="tag">"{part.name} " <b>{part.notes.size}</b></li>
      }
    </ul>
  </article>
}
