// The white ball is the player's, and the others are there to be borrowed.
pub table Ball | title: Str {
  white        | "White"
  red          | "Red"
  yellow       | "Yellow"
  blue         | "Blue"
}
