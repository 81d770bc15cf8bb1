// Which part of the page is showing.
pub table Screen | label: Str {
  sort           | "Sort"
  report         | "Report"
}

// The sorting screen's panes. A narrow window shows one at a time.
pub table Side | label: Str {
  pile         | "To sort"
  outline      | "Outline"
  details      | "Details"
}

const narrow = "(width < 960px)"

pub var current = Screen.sort
pub var side = Side.pile
pub var is_narrow = Window.matches_media(narrow)

pub fn show(screen: Screen) { @current = screen }

pub fn show_side(side: Side) { @side = side }

task follow_width {
  loop {
    await Window.wait_for(["resize"])
    @is_narrow = Window.matches_media(narrow)
  }
}
