import icons { Icon }
import ../state/headings
import ../state/ideas { Split }

pub view IdeasPane() {
  <section class="pane ideas" aria-label="Ideas">
    <header><h2>"Ideas " <span class="count">{ideas.count}</span></h2></header>
    <div class="scroller" tabindex="-1">
      <h3>"Headings that could be split"</h3>
      for split in ideas.proposed_splits { <SplitIdea split={split}/> }
      if ideas.proposed_splits.is_empty() {
        <p class="muted">"When a heading's notes fall into clear groups, it will show here."</p>
      }
    </div>
  </section>
}

pub view SplitIdea(split: Split) {
  title = headings.tree.title(split.heading)

  <article class="slip idea split-idea tint-{headings.tint(split.heading)}">
    <header>
      <Icon name={icons.split}/>
      <p><strong>{title}</strong> " seems to be about {split.parts.size} things"</p>
      <button class="small" aria-label="Review the split of {title}" on.click={ideas.review(split)}>
        "Review"
      </button>
    </header>
    <ul>
      for i, part in split.parts key i {
        <li class="tag">"{part.name} " <b>{part.notes.size}</b></li>
      }
    </ul>
  </article>
}
