import icons { Icon }
import ../rules/matching
import ../rules/themes { Theme }
import ../state/desk
import ../state/headings
import ../state/ideas
import ./card { Marked }

pub view ThemeIdea(theme: Theme, is_followed: Bool) {
  <article class="slip idea theme">
    <header>
      <Icon name={icons.waypoints}/>
      <p>
        <strong>"“{theme.phrase}”"</strong>
        " is in {theme.notes().size.with_noun("sorted note", "sorted notes")}"
        if theme.strands.size > 1 { " across {theme.strands.size} branches" }
      </p>
      <button
        class="small"
        aria-pressed={is_followed}
        aria-label="Report on {theme.phrase}"
        on.click={
          if is_followed { ideas.unfollow(theme.phrase) } else { ideas.follow(theme.phrase) }
        }
      >
        if is_followed { <Icon name={icons.check}/>"In the report" } else { "Add to report" }
      </button>
    </header>
    if not theme.strands.is_empty() {
      <Strands theme={theme}/>
      <details>
        <summary>"Read them"</summary>
        for id in theme.notes() key id {
          home = desk.outline.home(id) else continue
          text = desk.outline.text(id)
          <div class="mention tint-{headings.tint(home)}">
            <p class="said"><Marked text={text} marked={matching.words_of(text, theme.phrase)}/></p>
            <small>{headings.tree.path(home)}</small>
          </div>
        }
      </details>
    }
  </article>
}

// A band that shows how a theme is shared among the branches.
pub view Strands(theme: Theme) {
  <ul class="strands">
    for strand in theme.strands {
      <li class="tint-{headings.tint(strand.top)}" style.flex-grow={strand.notes.size}>
        "{headings.tree.title(strand.top)} " <b>{strand.notes.size}</b>
      </li>
    }
  </ul>
}
