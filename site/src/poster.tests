import ./dilemmas { Dilemma }
import ./games { answers }
import ./passages { passages_for }
import ./tallies { tally }
import ./wishes { Wish }

type Word = a | sea | mountains

test "wrapping keeps every word in order, and overruns only for a word that's too long alone" (
  first: Word,
  rest: List<Word>,
  room: u8,
) {
  text = ([first] + rest).map(word => Text(word.name)).join(" ")
  lines = wrapped(words_of(text), line => line.size <= room)
  expect lines.join(" ") == text
  expect lines.all(line => line.size <= room or not line.has(' '))
}

// A line holds about 30 letters of a title, depending on the font.
test "no title leaves a word alone on a line" {
  starts = Wish.all.filter(wish => wish.facet != :place).map(wish => passages_for(wish).title)
  ends: List<Text> = [" by the Sea", " above the City", " in the Mountains", ", Anywhere"]
  room = each(24..40)
  for start in starts + [Text("A Life")] {
    for end in ends {
      lines = wrapped(pieces_of(start + end), line => line.size <= room)
      expect lines.join(" ") == start + end
      expect lines.all(line => line.has(' ') and line.size <= room)
    }
  }
}

fn every_prophecy() -> List<Text> {
  var findings = List<Finding>()
  for a in Wish.all {
    findings.push(:favored(tally([], a), []))
    for b in Wish.all.filter(it => it != a) {
      findings.push(:left_open(tally([], a), tally([], b)))
      for c in Wish.all.filter(it => it != a and it != b) {
        findings.push(:torn(Dilemma { circle: answers([(a, b), (b, c), (c, a)]) }))
      }
    }
  }

  findings.map(prophecy)
}

// A line holds about 60 letters of these.
test "none of the fortune's lines leaves a word alone on a line" {
  room = each(45..75)
  for text in every_prophecy() {
    lines = wrapped(pieces_of(text), line => line.size <= room)
    expect lines.join(" ") == text
    expect lines.all(line => line.has(' ') and line.size <= room)
  }
}
