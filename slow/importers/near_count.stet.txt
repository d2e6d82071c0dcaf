// A claim on a loop that's left before the near search ends.
import me/settrie { SetTrie }

fn count_up_to_three(recipes: SetTrie<Text, Text>, pantry: [Text], allowance: Int) -> Int {
  claim 0 <= result <= 3

  var count = 0
  for _ in recipes.near_subsets_of(pantry, allowance) {
    count += 1
    if count == 3 { break }
  }

  count
}

fn main() {
  var recipes = SetTrie<Text, Text>.new()
  recipes.put(["butter", "egg"], "omelette")
  recipes.put(["egg", "flour", "milk"], "pancakes")
  recipes.put(["butter", "flour", "sugar"], "shortbread")
  recipes.put(["butter", "egg", "flour", "sugar"], "pound cake")
  recipes.put(["bread", "butter"], "toast")
  Console.print("{count_up_to_three(recipes, ["milk", "egg", "butter"], 2)}")  // Prints: 3
}
