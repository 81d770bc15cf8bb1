import json
import ./exports
import ./helpers { add_heading, corpus_of, file_under, titled }
import ./report { Options }
import ./themes
import ./tree { Title }

// A number chooses one of the headings, or of last month's notes.
type Step =
  | add_heading(parent: u8)
  | move_heading(heading: u8, parent: u8)
  | remove_heading(u8)
  | sort(heading: u8, has_theme: Bool)
  | leave_unsorted
  | move_last_month(note: u8, heading: u8)
  | close
  | forget
  | open_copy

type Steps = List<Step> where it.size <= 40

// A slow model of the rules in README.md. It knows a heading by its title, and "" is none.
data Call { home: Text, has_theme: Bool }

data Model {
  parents: Map<Text, Text> = Map(),
  new_titles: List<Text> = [],
  now: List<Call> = [],
  last: List<Call> = [],
}

fn Model.pick(self, number: u8) -> Text {
  @parents.keys().get(Int(number) % (@parents.size + 1)) else ""
}

fn Model.is_within(self, inner: Str, outer: Str) -> Bool {
  inner != "" and (inner == outer or @is_within(@parents[inner], outer))
}

fn place_of(outline: Outline, title: Str) -> HeadingId? {
  if title == "" { none } else { titled(outline, title) }
}

fn take_step(edit outline: Outline, edit model: Model, step: Step, fresh: Title) {
  match step {
    :add_heading(number) => {
      parent = model.pick(number)
      _ = add_heading(edit outline, fresh, parent: place_of(outline, parent))
      model.parents[fresh] = parent
      model.new_titles.push(fresh)
    }
    :move_heading(number, other) => {
      (title, parent) = (model.pick(number), model.pick(other))
      outline.move_heading(place_of(outline, title) else return, place_of(outline, parent), none)
      if not model.is_within(parent, title) { model.parents[title] = parent }
    }
    :remove_heading(number) => {
      title = model.pick(number)
      outline.remove_heading(place_of(outline, title) else return)
      parent = model.parents.swap_remove(title) else panic("it was picked")
      for _, edit above in model.parents {
        if above == title { above = parent }
      }

      for edit call in model.now {
        if call.home == title { call.home = parent }
      }

      for edit call in model.last {
        if call.home == title { call.home = parent }
      }
    }
    :sort(number, has_theme) => {
      home = model.pick(number)
      text: Text = if has_theme { "Since the update" } else { "Flat" }
      file_under(edit outline, place_of(outline, home) else return, [text])
      model.now.push(Call { home, has_theme })
    }
    :leave_unsorted => {
      outline.add_note("Update")
      model.now.push(Call { home: "", has_theme: true })
    }
    :move_last_month(number, other) => {
      (at, home) = (Int(number) % max(model.last.size, 1), model.pick(other))
      id = outline.last_month().keys().get(at) else return
      outline.place([id], place_of(outline, home))

      // It can't go back to be sorted.
      if home != "" { model.last[at].home = home }
    }
    :close => {
      outline.close_month()
      sorted = model.now.filter(call => call.home != "")
      model.now = []
      if not sorted.is_empty() { model = Model { parents: model.parents, last: sorted } }
    }
    :forget => {
      outline.forget_last_month()
      model.last = []
    }
    :open_copy => {
      copied = json.try_decode<Outline>(json.encode(outline)) else panic("a copy can be read")
      outline = copied.renumbered_past(outline)
    }
  }
}

fn ending(last: Int, now: Int) -> Text {
  change = if now == last {
    "no change"
  } else if now > last {
    "up {now - last}"
  } else {
    "down {last - now}"
  }

  ", last month {last}, {change}"
}

fn text_of(outline: Outline, options: Options, is_comparing: Bool) -> List<Text> {
  keys = KeyBook([])
  lines = report.lines(outline, corpus_of(outline), options)
  comparison = if is_comparing { some(compare(outline, keys, ["update"])) } else { none }
  text =
    exports.as_text("Report", outline, lines, [themes.trace(outline, keys, "update")], comparison)
  text.lines().map(line => Text(line))
}

// The report with no last month, and then the model's figures written in.
fn expected_text(outline: Outline, model: Model, options: Options) -> List<Text> {
  var alone = copy outline
  alone.forget_last_month()
  var lines = text_of(alone, options, false)
  expect text_of(outline, options, false) == lines

  for edit line in lines {
    title = model.parents.keys().first_where(it => line.contains(" {it}: ")) else continue
    last = model.last.count(call => model.is_within(call.home, title))
    now = model.now.count(call => model.is_within(call.home, title))
    line.add(
      if last == 0 and model.new_titles.has(title) { ", new heading" } else { ending(last, now) }
    )
  }

  mentions = model.now.count(call => call.has_theme and call.home != "")
  lines[lines.size - 1].add(ending(model.last.count(call => call.has_theme), mentions))
  gone = model.last.count(call => call.home == "")
  rest = if gone == 0 { "" } else { ", {gone} of them under headings since removed" }
  lines.insert(2, "Last month: {model.last.size.with_noun("note", "notes")} sorted{rest}.")
  lines
}

test "after any steps, the report is this month's with the model's figures added" (
  steps: Steps,
  options: Options,
) {
  // Every run starts with a last month, and a heading inside another.
  start: List<Step> = [:add_heading(0), :add_heading(0), :sort(0, false), :sort(1, true), :close]
  var outline = Outline(), model = Model {}
  for i, step in start + steps {
    take_step(edit outline, edit model, step, Title.of("H{i}") else panic("it isn't blank"))
    expect outline.has_last_month() == not model.last.is_empty()
    if model.last.is_empty() { continue }
    expect text_of(outline, options, true) == expected_text(outline, model, options)
  }
}
