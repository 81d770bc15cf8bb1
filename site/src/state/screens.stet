// Which part of the page is showing.
pub table Screen | label: Str {
  sort           | "Sort"
  report         | "Report"
}

pub var current = Screen.sort

pub fn show(screen: Screen) { @current = screen }
