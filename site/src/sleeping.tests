// Each way to change the work, tried in a tab that hasn't heard of another tab's latest changes.
import test_tabs { BrowserTab, css }
import ./helpers {
  add_heading, change_heading, choose_from_menu, close_month, give_name, heading, note, open_sample,
  paste_one_more, save_unheard, saved_work,
}
import ./rules/helpers as building
import ./rules/report { QuoteCount }

// Only "Start over" and "Open a copy" are left out, since they're there to replace it all.
type Control =
  | paste
  | accept
  | drag
  | star
  | delete
  | split
  | follow
  | add_heading
  | rename
  | move_heading
  | remove_heading
  | title
  | quotations
  | largest_first
  | subheadings
  | next_month
  | compare
  | move_kept
  | forget

fn use_control(tab: BrowserTab, control: Control) {
  match control {
    :paste => paste_one_more(tab, "Mine")
    :accept => tab.click("Put under Orders › Refunds: When will the refund reach her card?")
    :drag => tab.drag(note("Is there a manual in Spanish?"), heading("Sound"))
    :star => {
      tab.click(heading("Sound"))
      tab.click("Quote: Is there a manual in Spanish?")
    }
    :delete => {
      tab.click("Select: Is there a manual in Spanish?")
      tab.click("Delete")
    }
    :split => {
      tab.click("Back to ideas")
      tab.click("Review the split of Screen")
      tab.click("Move 12 notes")
    }
    :follow => tab.click("Report on cold weather")
    :add_heading => add_heading(tab, "Spare")
    :rename => {
      change_heading(tab, "Spare", "Rename")
      give_name(tab, "Extra")
    }
    :move_heading => tab.drag(heading("Extra"), heading("Sound"))
    :remove_heading => change_heading(tab, "Extra", "Remove, but keep its notes")
    :title => {
      tab.click("Report")
      tab.type("Title", "Mine")
      tab.press("enter")
    }
    :quotations => tab.type("Quotations for each heading", "5")
    :largest_first => tab.click("Largest first")
    :subheadings => tab.click("Show subheadings")
    :next_month => close_month(tab)
    :compare => {
      tab.click("Report")
      tab.click("Compare with last month")
    }
    :move_kept => {
      tab.click("Sort")
      tab.click(heading("Sound"))
      tab.click(css(".fold"))
      tab.drag(css(".kept li:nth-child(1 of .note) .said"), heading("Screen"))
    }
    :forget => {
      choose_from_menu(tab, "Forget last month")
      tab.click("Forget")
    }
  }
}

test "a control changes only what it's for, and keeps the rest as another tab left it"
    with test_tabs {
  set_time_limit(180s)
  tab = open_sample()
  tab.resize(1360, 1400)
  var lost = List<Text>()
  for round, control in Control.all {
    var theirs = saved_work(tab)
    their_heading = building.add_heading(edit theirs.outline, "Theirs")
    their_note = theirs.outline.add_note("N{round}")
    theirs.themes.push("T{round}")
    theirs.title = "Theirs {round}"
    theirs.options.quotes_each = QuoteCount.of(round % 5) else panic("it's from 0 to 4")
    if control != :largest_first { theirs.options.is_largest_first = round % 2 == 0 }
    if control != :subheadings { theirs.options.has_subheadings = round % 2 == 0 }
    save_unheard(tab, theirs)

    use_control(tab, control)
    now = saved_work(tab)
    expect now != theirs
    (options, their_options) = (now.options, theirs.options)
    kept = [
      now.outline.tree.has(their_heading),
      now.themes.has("T{round}"),
      now.outline.notes.has(their_note) or control == :next_month,
      now.title == theirs.title or control is :title | :next_month,
      options.quotes_each == their_options.quotes_each or control == :quotations,
      options.is_largest_first == their_options.is_largest_first or control == :largest_first,
      options.has_subheadings == their_options.has_subheadings or control == :subheadings,
      options.is_comparing == their_options.is_comparing or control == :compare,
      now.outline.last_month() == theirs.outline.last_month()
        or control is :next_month | :move_kept | :forget,
    ]
    if kept.has(false) { lost.push(control.name) }
  }

  expect lost == []
}
