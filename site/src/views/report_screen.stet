import icons { Icon }
import ../rules/comparison { Change }
import ../rules/counts
import ../rules/exports
import ../rules/report { Line, QuoteCount }
import ../state/desk
import ../state/headings
import ../state/ideas
import ../state/reporting
import ./theme_idea { Strands }

pub view ReportScreen() {
  <div class="report-screen"><Controls/><Sheet/></div>
}

view Controls() {
  // The title is saved at each key, and undone as a whole.
  var is_typing_title = false

  live with_contacts = counts.contact_count(desk.outline)

  options = reporting.options

  fn set_quotes(count: Int) {
    chosen = QuoteCount.of(count) else return
    reporting.change_options(it => it.quotes_each = chosen)
  }

  <aside class="stack" aria-label="Report options">
    <label>
      "Title"
      <input
        placeholder={reporting.usual_title}
        value={desk.work.title}
        on.input={
          reporting.set_title(value, @is_typing_title)
          @is_typing_title = true
        }
        on.blur={@is_typing_title = false}
      />
    </label>
    <label>
      "Quotations for each heading"
      <select value={Int(options.quotes_each)} on.change={set_quotes(value)}>
        for count in 0..=5 { <option value={count}>{count}</option> }
      </select>
    </label>
    <label>
      <input
        type="checkbox"
        checked={options.is_largest_first}
        on.change={reporting.change_options(it => it.is_largest_first = checked)}
      />
      "Largest first"
    </label>
    <label>
      <input
        type="checkbox"
        checked={options.has_subheadings}
        on.change={reporting.change_options(it => it.has_subheadings = checked)}
      />
      "Show subheadings"
    </label>
    if desk.outline.has_last_month() {
      <label>
        <input
          type="checkbox"
          checked={options.is_comparing}
          on.change={reporting.change_options(it => it.is_comparing = checked)}
        />
        "Compare with last month"
      </label>
    }
    <label>
      <input
        type="checkbox"
        checked={options.hides_contacts}
        on.change={reporting.change_options(it => it.hides_contacts = checked)}
      />
      "Keep contact details out"
    </label>
    if @with_contacts > 0 {
      <small class="muted contacts">
        "{@with_contacts.with_noun("sorted note has", "sorted notes have")} contact details."
      </small>
    }
    <div class="exports">
      <button class="primary" on.click={reporting.copy_text()}>
        <Icon name={icons.clipboard}/>"Copy as text"
      </button>
      <button on.click={Window.print()}><Icon name={icons.printer}/>"Print"</button>
      <button on.click={reporting.download_text()}>
        <Icon name={icons.file_text}/>"Download the report"
      </button>
      <button on.click={reporting.download_notes()}>
        <Icon name={icons.sheet}/>"Download the notes"
      </button>
    </div>
    <small class="muted">"To choose a quotation yourself, star its note while sorting."</small>
  </aside>
}

view Sheet() {
  live whole = counts.sorted_count(desk.outline)

  <article class="paper">
    <h1>{reporting.title}</h1>
    <p class="summary">{exports.summary(desk.outline)}</p>
    if reporting.comparison is some(figures) { <p class="summary">{figures.summary()}</p> }
    if @whole == 0 {
      <p class="empty">"Put some notes under headings, and the report will write itself."</p>
    }
    for line in reporting.lines { <ReportLine line={line} whole={@whole}/> }
    if not ideas.followed_themes.is_empty() {
      <h2 class="across">"Across the branches " <small>"already counted above"</small></h2>
      for theme in ideas.followed_themes {
        <section class="thread">
          <p><strong>{theme.phrase}</strong> " " {theme.notes().size.with_noun("note", "notes")}</p>
          if reporting.comparison?.themes.get(theme.phrase) is some(last) {
            <Compared last={last} now={theme.notes().size}/>
          }
          <Strands theme={theme}/>
        </section>
      }
    }
  </article>
}

view ReportLine(line: Line, whole: Int) {
  <section
    class="line tint-{headings.tint(line.heading)}"
    class.top={line.depth == 0}
    style.margin-inline-start="{min(line.depth, 5) * 24}px"
  >
    <header>
      <div class="caption" role="heading" aria-level={line.depth + 2}>
        <span class="numeral">{line.number}</span> " " {line.title}
      </div>
      <span class="bar"><span style.width="{line.count * 100 / max(whole, 1)}%"></span></span>
      <b class="tally">{line.count}</b>
      <span class="share">{report.percent(line.count, whole)}</span>
    </header>
    if reporting.comparison is some(figures) {
      <Compared last={figures.branches.get(line.heading)} now={line.count}/>
    }
    if 0 < line.own < line.count { <p class="own">"{line.own} of these under no subheading"</p> }
    for i, quote in line.quotes key i { <blockquote class="said">{quote}</blockquote> }
  </section>
}

// Last month's figure and the change, or with no figure, that the heading is new.
view Compared(last: Int?, now: Int) {
  <div class="compared">
    if last is some(count) {
      change = Change.between(count, now)
      "last month {count}, "
      <span class="change" class.up={change is :up(_)} class.down={change is :down(_)}>
        match change {
          :up(_) => <Icon name={icons.arrow_up}/>
          :down(_) => <Icon name={icons.arrow_down}/>
          :same => {}
        }
        {change.label()}
      </span>
    } else {
      <span class="change">"new heading"</span>
    }
  </div>
}
