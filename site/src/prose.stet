// Wording that several views share.

// Joins the parts with commas, and "and" before the last.
pub fn listed(parts: [Text]) -> Text {
  if parts.size < 2 { return parts.join("") }
  "{parts[..parts.size - 1].join(", ")} and {parts[parts.size - 1]}"
}

expect listed(["a"]) == "a" and listed(["a", "b"]) == "a and b"
expect listed(["a", "b", "c", "d"]) == "a, b, c and d"
