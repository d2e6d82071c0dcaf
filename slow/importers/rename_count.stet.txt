// A claim on a function that renames, and then leaves a search before it ends.
import me/settrie { SetTrie }

fn count_with_oil(edit recipes: SetTrie<Text, Text>) -> Int {
  claim if succeeds { 0 <= result <= 3 }

  recipes.rename("butter", "oil")
  var count = 0
  for _ in recipes.supersets_of(["oil"]) {
    count += 1
    if count == 3 { break }
  }

  count
}

fn main() {
  var recipes = SetTrie<Text, Text>.new()
  recipes.put(["butter", "egg"], "omelette")
  recipes.put(["egg", "flour", "milk"], "pancakes")
  recipes.put(["butter", "flour", "sugar"], "shortbread")
  recipes.put(["butter", "egg", "flour", "sugar"], "pound cake")
  recipes.put(["bread", "butter"], "toast")
  Console.print("{count_with_oil(edit recipes)}")  // Prints: 3
}
