// Months of over a thousand notes.
import test_tabs { css }
import ./helpers { close_month, counted, heading, open_report, open_saved }
import ./rules/helpers as building
import ./samples/samples { Sample }
import ./state/desk { Work }

// Ten varied copies of the sample, of which each has 47 notes placed.
fn busy_month() -> Work {
  var (outline, remarks) = Sample.english.read()
  for round in 0..10 {
    for i, remark in remarks {
      id = outline.add_note(
        "{remark.text} Model X{(round * 31 + i) % 40}, ticket {round * 1000 + i}."
      )
      if remark.is_placed { outline.place([id], remark.answer) }
    }
  }

  Work { outline }
}

test "a month of over a thousand notes is sorted and reported" with test_tabs {
  set_time_limit(120s)
  tab = open_saved(busy_month())
  expect tab.is_visible("470 of 1100 sorted") and tab.count(css(".pile .note")) < 100

  for _ in 0..10 {
    tab.drag(css(".pile li:nth-child(1 of .note) .said"), heading("Refunds"))
  }

  expect counted(tab)[8..] == ["Orders 90", "Late delivery 40", "Refunds 50"]
  tab.click("Report")
  expect tab.texts(css(".top .tally")) == ["120", "110", "100", "90", "60"]
}

test "a busy month with a starred callback for each sorted note quotes none of them"
    with test_tabs {
  set_time_limit(120s)
  var work = busy_month()
  for id, note in copy work.outline.notes {
    home = note.home else continue
    callback = work.outline.add_note("{note.text} Call 07700 9{Int(id).zero_pad(5)}.")
    work.outline.place([callback], home)
    work.outline.set_starred(callback, true)
  }

  tab = open_report(work)
  expect tab.is_visible("470 sorted notes have contact details.")
  quotes = tab.texts(css("blockquote"))
  expect quotes.size >= 16 and not quotes.any(quote => quote.contains("07700"))
  tab.click("Keep contact details out")
  expect tab.texts(css("blockquote")).map(quote => quote.contains("07700"))
    == List.filled(quotes.size, true)
}

test "a spreadsheet of thousands of rows is matched against a busy month" with test_tabs {
  set_time_limit(120s)
  month = busy_month()
  there = month.outline.notes.map((_, note) => note.text)
  rows = (there + there).map(text => "2027-01-04\tTanaka\t{text}\tLogged the case\n")
  tab = open_saved(month)
  tab.click("Paste notes")
  tab.paste("Call notes", "Date\tAgent\tNote\tOutcome\n{rows.join("")}")
  tab.click("The first row is column titles")
  tab.click("I've pasted some of these before")
  tab.click("Add 1,100 notes")
  expect tab.is_visible("470 of 2200 sorted")
}

test "a busy month is sorted and compared with a last month of over a thousand notes"
    with test_tabs {
  set_time_limit(180s)
  var work = busy_month()
  notes = work.outline.notes.values()
  work.outline.place(work.outline.notes_at(none), building.titled(work.outline, "Refunds"))
  work.outline.close_month()
  for note in notes {
    work.outline.place([work.outline.add_note("{note.text} Again.")], note.home)
  }

  tab = open_saved(work)
  tab.click(heading("Orders"))
  tab.click("Last month's notes 710")
  expect tab.count(css(".last-month .note")) < 100
  for _ in 0..5 {
    tab.drag(css(".last-month li:nth-child(1 of .note) .said"), heading("Sound"))
    tab.drag(css(".pile li:nth-child(1 of .note) .said"), heading("Refunds"))
  }

  tab.click("Report")
  expect tab.texts(css(".top .compared"))[3..]
    == ["last month 705, down 620", "last month 65, down 5"]
  close_month(tab)
  tab.click("Report")
  expect tab.is_visible("Last month: 475 notes sorted.")
}

test "thousands of rows with line breaks are asked about, and counted by the answer"
    with test_tabs {
  set_time_limit(120s)
  rows = List.filled_by(2000, i => "Tanaka\t\"Flat by noon\nTicket {i}\"\tLogged\n")
  tab = open_saved(busy_month())
  tab.click("Paste notes")
  tab.paste("Call notes", rows.join(""))
  expect tab.count(css(".joined li")) == 2000 and tab.is_disabled("Add notes")
  tab.click("Every line is its own call")
  tab.click("Column 1")
  expect tab.is_enabled("Add 4,000 notes")
  tab.click("Keep these lines together")
  tab.click("Column 2")
  tab.click("Add 2,000 notes")
  expect tab.is_visible("470 of 3100 sorted")
}
