// The winds that each recipe's shower stands for.
const showers: List<(Text, List<Wind>)> = [
  ("a blue shower", [:west]),
  ("a purple shower", [:east]),
  ("any shower", [:west, :east]),
]

test "whatever has been found, a recipe is given just if it can be, and it works" (
  found: List<Word>,
) {
  known = Word.all.filter(word => word.is_stocked or found.has(word))
  for word in Word.all.filter(word => not word.is_stocked) {
    var true_recipes = List<Text>()
    for parent in known.filter(other => other != word) {
      for (shower, winds) in showers {
        if Wind.all.filter(wind => parent.soaked(wind) == word) == winds {
          true_recipes.push("Soak {capitals(parent)} in {shower}.")
        }
      }
    }

    said = recipe(word, other => known.has(other))
    expect if true_recipes.is_empty() { not said.contains("Soak") } else { true_recipes.has(said) }
  }
}
