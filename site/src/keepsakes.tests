import test_tabs { becomes_true }
import ./games { city_game, sample_game, solitude_game }
import ./helpers { copied_lines, open_after }

with test_tabs

test "the copied words have the fiction, its sources and the choices that they number" {
  tab = open_after(sample_game)
  lines = copied_lines(tab)
  expect lines[..4] == [
    "The Long Table by the Sea",
    "",
    "You will never own enough chairs.",
    "[You chose a full table on 4 of 5 offers. See turns 2, 9, 14, 19, but not turn 8.]",
  ]
  expect lines.any(line => line.starts_with("This is fiction"))
  expect lines.any(line => line.starts_with("6:50 am. The gulls wake you."))
  expect lines.any(line => line.ends_with("That goes round in a circle. See turns 1, 8, 14."))
  expect lines.last() == "20. The sea over room for surprise"
  expect tab.is_visible("Your fortune is copied, ready to paste.")
}

test "the picture is saved as a PNG that's taller than it is wide" {
  tab = open_after(sample_game)
  tab.click("Save the picture")
  expect becomes_true(10s, () => tab.downloads().size == 1)
  file = tab.downloads()[0]
  expect file.name == "someday.png" and file.body[1..4] == "PNG".bytes
  expect file.body.be32(16) == 1200 and (file.body.be32(20) else 0) > 1400
}

test "the copied words lead with a wish that nothing outranks" {
  tab = open_after(solitude_game)
  expect copied_lines(tab)[..4] == [
    "A Room of Your Own above the City",
    "",
    "You will turn out to be excellent company.",
    "[You chose time alone on 4 of 5 offers. See turns 3, 7, 9, 11, but not turn 13.]",
  ]
}

test "the copied words say which favorites were never given up within their facet" {
  tab = open_after(city_game)
  notes = copied_lines(tab).filter(line => line.starts_with("["))
  expect notes[2..5] == [
    "[You chose the city on 2 of 4 offers, and never gave it up for another place. "
      + "See turns 5, 10, but not turns 13, 18.]",
    "[You chose a steady rhythm on 4 of 5 offers. See turns 12, 15, 18, 20, but not turn 6.]",
    "[You chose making things on 2 of 5 offers, and never gave it up for other work. "
      + "Nothing yet compares it with a big question. See turns 1, 8, but not turns 10, 17, 20.]",
  ]
}
