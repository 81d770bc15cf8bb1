import test_tabs { css }
import ./helpers { counted, heading, open_saved }
import ./samples/samples { Sample }
import ./state/desk { Work }

// Ten varied copies of the sample, of which each has 47 notes placed.
fn busy_month() -> Work {
  var (outline, remarks) = Sample.english.read()
  for round in 0..10 {
    for i, remark in remarks {
      id = outline.add_note(
        "{remark.text} Model X{(round * 31 + i) % 40}, ticket {round * 1000 + i}."
      )
      if remark.is_placed { outline.place([id], remark.answer) }
    }
  }

  Work { outline }
}

test "a month of over a thousand notes is sorted and reported" with test_tabs {
  set_time_limit(120s)
  tab = open_saved(busy_month())
  expect tab.is_visible("470 of 1100 sorted") and tab.count(css(".pile .note")) < 100

  for _ in 0..10 {
    tab.drag(css(".pile li:nth-child(1 of .note) .said"), heading("Refunds"))
  }

  expect counted(tab)[8..] == ["Orders 90", "Late delivery 40", "Refunds 50"]
  tab.click("Report")
  expect tab.texts(css(".top .tally")) == ["120", "110", "100", "90", "60"]
}
