// The owner's list of what no word may contain, kept apart from the code's own.
pub const banned = "shit nazi rape nigg niga niger negro kike paki dago pedo penis dildo retard"

pub fn banned_in(text: Str) -> List<Text> {
  banned.words().filter(part => text.contains(part)).map(part => copy part)
}
