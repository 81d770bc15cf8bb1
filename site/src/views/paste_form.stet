import ../rules/pasting { Layout }
import ../rules/repeats { Answer }
import ../state/adding

// Takes a heap of text, and shows how it will be cut up before adding it.
pub view PasteForm(children: view()) {
  <form on.submit={adding.add()}>
    <textarea
      aria-label="Call notes"
      placeholder="Battery is flat by lunchtime.\nEarbuds won't pair with her phone.\nOne note on each line, in any language…"
      autofocus
      value={adding.pasted}
      on.input={adding.set_pasted(value)}
    ></textarea>
    if not adding.found.is_empty() {
      <div class="row">
        <label class="layout">
          "A note is"
          <select value={adding.layout} on.change={adding.set_layout(value)}>
            for option in Layout.all { <option value={option.name}>{option.label}</option> }
          </select>
        </label>
        <p class="first muted">"The first: " <q>{adding.found[0]}</q></p>
      </div>
    }
    if adding.repeat_count > 0 { <RepeatsQuestion/> }
    <footer>
      children()
      <button class="primary" disabled={adding.to_add?.is_empty() else true}>
        if adding.to_add is some(texts) and not adding.found.is_empty() {
          "Add {texts.size.with_noun("note", "notes")}"
        } else {
          "Add notes"
        }
      </button>
    </footer>
  </form>
}

view RepeatsQuestion() {
  <fieldset>
    <legend>"You already have notes with some of these words. Which is it?"</legend>
    for answer in Answer.all {
      <label>
        <input
          type="radio"
          name="answer"
          aria-describedby={if answer == :pasted_before { some("left-out") } else { none }}
          checked={adding.answer == answer}
          on.change={adding.set_answer(answer)}
        />
        {answer.label}
      </label>
    }
    <small id="left-out" class="left-out muted">
      "That leaves out {adding.repeat_count.with_noun("note", "notes")}."
    </small>
  </fieldset>
}
