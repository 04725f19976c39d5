// Adds a number to a title if that's needed to tell it from the others.
pub fn unused_title(title: Str, is_used: fn(Str) -> Bool) -> Text {
  var candidate: Text = title, number = 1
  while is_used(candidate) {
    number += 1
    candidate = "{title} {number}"
  }

  candidate
}
