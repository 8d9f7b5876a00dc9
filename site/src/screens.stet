pub table Screen | label: Str {
  trail          | "Trail"
  meanings       | "Meanings"
  links          | "Links"
  contradictions | "Contradictions"
}

pub var current = Screen.trail

pub fn open(screen: Screen) { @current = screen }
