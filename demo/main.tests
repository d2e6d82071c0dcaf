import system { FakeStdout }

test "the demo finds its recipes, and learns only the conflicts that are new" {
  var stdout = FakeStdout.new()
  with Console = edit stdout { expect main() == 0 }
  expect stdout.out.utf8_lossy() == """
    From the pantry: omelette, pancakes
    To use up the sugar: pound cake, shortbread
    Simplest: omelette, shortbread, pancakes
    Richest: pound cake, pancakes
    Buy sugar to make pound cake
    Buy sugar to make shortbread
    Buy milk to make pancakes
    For the leftovers: pound cake, which leaves saffron
    With oil in 3 recipes: pound cake, omelette, shortbread
    Learned [1, 4, 7], which replaces 0 conflicts
    Learned [7, 4], which replaces 1 conflict
    [2, 4, 7] is already covered by [4, 7]
    [2, 4] is one choice from a conflict
    Learned [4, 9], which replaces 0 conflicts
    Learned [5, 9], which replaces 0 conflicts
    Replacing 9 by 7 drops [[4, 9]], and changes 1

    """
}
