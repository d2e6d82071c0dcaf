import system { FakeStdout }

test "the demo finds its recipes, and learns only the conflicts that are new" {
  var stdout = FakeStdout.new()
  with Console = edit stdout { main() }
  expect stdout.out.utf8_lossy() == """
    From the pantry: omelette, pancakes
    To use up the sugar: pound cake, shortbread
    Simplest: omelette, shortbread, pancakes
    Richest: pound cake, pancakes
    Buy sugar to make pound cake
    Buy sugar to make shortbread
    Buy milk to make pancakes
    For the leftovers: pound cake, which leaves saffron
    Learned [1, 4, 7], which replaces 0 conflicts
    Learned [7, 4], which replaces 1 conflict
    [2, 4, 7] is already covered by [4, 7]
    [2, 4] is one choice from a conflict

    """
}
