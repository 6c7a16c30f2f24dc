// Which of the page's three screens is showing.

pub table Screen | label: Str {
  tanks          | "Tanks"
  notebook       | "Notebook"
  reef           | "Reef"
}

pub var current = Screen.tanks

pub fn show(screen: Screen) {
  @current = screen
  Window.scroll_into_view("masthead")
}
