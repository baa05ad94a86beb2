// README.md's first visit runs as shown.
import ./viewer { Viewer, down, skip_morning }

test "a first visit to park 9 watches a morning, traces a mistake and moves a teacher" {
  var viewer = Viewer(9)
  _ = viewer.press(" ")
  _ = viewer.wait(60s)
  expect viewer.heading() == "Morning 1, over"
  expect viewer.words("\r")[0]
    == "That morning had 46 waits and 10 wrong moves. The routine is 0% learned."

  expect viewer.caption("m") == "Move 7: Lift the Sun instead of Carry Two Buckets"
  expect viewer.words() == [
    "First made by Cleo on morning 1 → Gus → Hana",
    "Made or remembered now by Ada, Bo, Cleo, Gus, Hana",
  ]
  expect viewer.words("r").has("Mistake: Lift the Sun, from Cleo on morning 1")

  expect viewer.words("\r")[1].contains("gate 0,")
  expect viewer.words(down.repeat(3))[1]
    == "Learners that a new move would reach: pond 11, sunrise 8, gate 7, pines 7."
  expect viewer.words(skip_morning)[0]
    == "That morning had 35 waits and 13 wrong moves. The routine is 0% learned."
}
