// Rule 9, as the player reads it. Which places a voyage logs is checked with its letters.
import ./phrasebook { meanings }
import ./reading { after, items }
import ./sitting { Sitting }

const first_log = """
  The captains' log, in leagues from Harrowmouth:
    L15   headland  an ancient stone circle
    L37   headland  a natural arch
    L69   headland  a cascade
    L84   river     a ruined watchtower

  """

test "the log is empty until a ship has sailed" {
  line = each("hear L", "hear log", "Hear the log.", "ask L about dangers", "ask log about water")
  var sitting = Sitting.new(1, voyages: 0)
  expect sitting.say(line) == "The log is empty. Try: send\n"
  _ = sitting.send()
  expect sitting.say(line) == first_log
}

test "additions come once, between the letters and the crews newly home" {
  var sitting = Sitting.new(1, voyages: 0)
  expect sitting.send().contains(
    "Marrow\n\nNew in the log: L15, L37, L69, L84. Try: hear L\n\nNewly home from the sea:\n"
  )
  expect not sitting.say("letters").contains("the log")
  expect sitting.send().contains("Quill\n\nNewly home from the sea:\n")
}

test "the log has the places that were announced, nearest first, each as it really is" (seed: Int) {
  var sitting = Sitting.played(seed)
  _ = sitting.send()
  rows = items(sitting.say(each("hear L", "ask L about wildlife")), 2)[1..]
  logged = sitting.logged.sorted_by(at => sitting.place(at).leagues)
  expect rows.size == logged.size
  for number, at in logged {
    real = sitting.place(at)
    words = after(rows[number], "L{real.leagues} {real.kind.name} ")
    expect words == real.mark.learned and meanings(words) == [:landmark(real.mark)]
  }
}
