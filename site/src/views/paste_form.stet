import ../rules/pasting { Joining, Layout }
import ../rules/repeats { Repeating }
import ../state/adding

// Takes a heap of text, and shows how it will be cut up before adding it.
pub view PasteForm(children: view()) {
  <form on.submit={adding.add()}>
    <textarea
      aria-label="Call notes"
      placeholder="Battery is flat by lunchtime.\nEarbuds won't pair with her phone.\nOne note on each line, in any language…"
      autofocus
      value={adding.pasted}
      on.input={adding.set_pasted(value)}
    ></textarea>
    if not adding.pasted.is_blank() {
      <div class="row">
        <label class="layout">
          "A note is"
          <select value={adding.layout} on.change={adding.set_layout(value)}>
            for option in Layout.all { <option value={option.name}>{option.label}</option> }
          </select>
        </label>
        if adding.found.first() is some(first) {
          <p class="first muted">"The first: " <q>{first}</q></p>
        }
      </div>
      if not adding.joins.is_empty() { <JoiningQuestion/> }
      if adding.layout == :rows { <ColumnChoice/> }
    }
    if adding.repeat_count > 0 { <RepeatsQuestion/> }
    <footer>
      children()
      <button class="primary" disabled={adding.to_add?.is_empty() else true}>
        if adding.to_add is some(texts) and not adding.found.is_empty() {
          "Add {texts.size.with_noun("note", "notes")}"
        } else {
          "Add notes"
        }
      </button>
    </footer>
  </form>
}

view JoiningQuestion() {
  <fieldset>
    <legend>
      "Quotation marks would join these lines"
      if adding.joins.size > 1 { ", in {adding.joins.size.with_commas()} places" }
      ". Which is it?"
    </legend>
    <ul class="joined" aria-label="Lines that would be joined" tabindex="0">
      for at, typed in adding.joins key at {
        <li>
          for number, line in typed.lines() key number { <div>{line}</div> }
        </li>
      }
    </ul>
    for joining in Joining.all {
      <label>
        <input
          type="radio"
          name="joining"
          checked={adding.joining == joining}
          on.change={adding.set_joining(joining)}
        />
        {joining.label}
      </label>
    }
  </fieldset>
}

view ColumnChoice() {
  blanks = adding.blank_count

  <div class="sheet">
    <label>
      <input
        type="checkbox"
        checked={adding.has_titles}
        on.change={adding.set_has_titles(checked)}
      />
      "The first row is column titles"
    </label>
    if adding.columns.size > 1 {
      <fieldset>
        <legend>"Which column has the notes?"</legend>
        <div class="choices">
          for at, column in adding.columns key at {
            <label class="column">
              // Unlike a change, a click also makes a choice of the column that it starts at.
              <input
                type="radio"
                name="column"
                aria-label={column.name}
                aria-describedby="sample-{at}"
                checked={at == adding.column_at}
                on.click={adding.set_column(at)}
              />
              <span class="name">{column.name}</span>
              <span class="sample muted" id="sample-{at}">{column.sample()}</span>
            </label>
          }
        </div>
      </fieldset>
    }
    if blanks > 0 {
      <p class="blanks muted" role="status">
        if blanks == 1 {
          "1 row is blank in this column, and makes no note."
        } else {
          "{blanks.with_commas()} rows are blank in this column, and make no notes."
        }
      </p>
    }
  </div>
}

view RepeatsQuestion() {
  <fieldset>
    <legend>"You already have notes with some of these words. Which is it?"</legend>
    for repeating in Repeating.all {
      <label>
        <input
          type="radio"
          name="repeating"
          aria-describedby={if repeating == :pasted_before { some("left-out") } else { none }}
          checked={adding.repeating == repeating}
          on.change={adding.set_repeating(repeating)}
        />
        {repeating.label}
      </label>
    }
    <small id="left-out" class="left-out muted">
      "That leaves out {adding.repeat_count.with_noun("note", "notes")}."
    </small>
  </fieldset>
}
