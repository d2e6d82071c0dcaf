// A program that uses the package, first as a recipe finder, and then as a solver's memory of the
// choices that can't go together.
import ../settrie { Entry, SetTrie }

fn names(entries: [Entry<Text, Text>]) -> Text { entries.map(entry => copy entry.value).join(", ") }

fn find_recipes() {
  var recipes = SetTrie<Text, Text>.new()
  recipes.put(["egg", "butter"], "omelette")
  recipes.put(["egg", "flour", "milk"], "pancakes")
  recipes.put(["butter", "flour", "sugar"], "shortbread")
  recipes.put(["butter", "egg", "flour", "sugar"], "pound cake")

  pantry: List<Text> = ["milk", "flour", "egg", "butter", "salt"]
  Console.print("From the pantry: {names(recipes.subsets_of(pantry).list())}")
  Console.print("To use up the sugar: {names(recipes.supersets_of(["sugar"]).list())}")
  Console.print("Simplest: {names(recipes.minimal())}")
  Console.print("Richest: {names(recipes.maximal())}")

  for recipe in recipes.near_subsets_of(["egg", "butter", "flour"], 1) {
    if recipe.gap is [needed] { Console.print("Buy {needed} to make {recipe.value}") }
  }

  // With a huge allowance, the first match is the nearest key however far it is.
  leftovers: List<Text> = ["sugar", "egg", "saffron"]
  if recipes.near_supersets_of(leftovers, Int.max_value()).first() is some(best) {
    Console.print("For the leftovers: {best.value}, which leaves {best.gap.join(", ")}")
  }

  changed = recipes.rename("butter", "oil")
  Console.print("With oil in {changed} recipes: {names(recipes.supersets_of(["oil"]).list())}")
}

// Keeps only the conflicts that no smaller one covers.
fn learn(edit conflicts: SetTrie<Int, ()>, choices: [Int]) {
  if conflicts.subsets_of(choices).first() is some(known) {
    Console.print("{choices} is already covered by {known.key}")
    return
  }

  // A search borrows the map, so the keys are copied out before any is removed.
  covered = conflicts.supersets_of(choices).map(entry => entry.key.list())
  for key in covered { conflicts.remove(key) }
  conflicts.put(choices, ())
  Console.print(
    "Learned {choices}, which replaces {covered.size.with_noun("conflict", "conflicts")}"
  )
}

// Two conflicts may become the same, and then it's enough to keep one.
fn substitute(edit conflicts: SetTrie<Int, ()>, variable: Int, other: Int) {
  repeats = conflicts.clashes(variable, other).map(entry => entry.key.list())
  for key in repeats { conflicts.remove(key) }
  changed = conflicts.rename(variable, other)
  Console.print("Replacing {variable} by {other} drops {repeats}, and changes {changed}")
}

fn main() {
  find_recipes()

  var conflicts = SetTrie<Int, ()>.new()
  learn(edit conflicts, [1, 4, 7])
  learn(edit conflicts, [7, 4])
  learn(edit conflicts, [2, 4, 7])
  if conflicts.has_near_subset_of([2, 4], 1) {
    Console.print("[2, 4] is one choice from a conflict")
  }

  learn(edit conflicts, [4, 9])
  learn(edit conflicts, [5, 9])
  substitute(edit conflicts, 9, 7)
}
