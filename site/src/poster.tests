type Word = a | sea | mountains

test "wrapping keeps every word in order, and overruns only for a word that's too long alone" (
  first: Word,
  rest: List<Word>,
  room: u8,
) {
  text = ([first] + rest).map(word => Text(word.name)).join(" ")
  lines = wrapped(text, line => line.size <= room)
  expect lines.join(" ") == text
  expect lines.all(line => line.size <= room or not line.has(' '))
}
