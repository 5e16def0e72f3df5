// Deals the jars and the camels' rations.
import random { Rng }
import ./jars { Jars, Liters, Sizes }
import ./recipes { Recipe, recipes_from }
import ./terms { Terms }

// A ration that takes fewer moves than this is no riddle.
const riddle_moves = 4
const redraws = 40

pub const max_camels = 3
pub type CamelCount = Int where 1 <= it <= max_camels

pub type Deal {
  pub readonly terms: Terms,
  pub readonly sizes: Sizes,
  pub readonly recipes: List<Recipe>,
}
  claim @terms.allows(@sizes)
  claim 1 <= @recipes.size <= max_camels
  claim every recipe in @recipes { recipe.liters > 0 and recipe.works_from(Jars(@sizes)) }

// The same seed always gives the same deal.
pub fn Deal.new(terms: Terms, camels: CamelCount, seed: Int) -> Deal {
  claim result.terms == terms and result.recipes.size == camels

  var rng = random.new(seed)
  var sizes = draw_sizes(terms, edit rng)
  for _ in 0..redraws {
    if recipes_from(Jars(sizes)).count(is_riddle) >= camels { break }
    sizes = draw_sizes(terms, edit rng)
  }

  // The search only proposes. A ration is asked for once its recipe has been tried.
  proposed = draw_recipes(sizes, camels, edit rng)
  recipes = proposed.filter(recipe => recipe.liters > 0 and recipe.works_from(Jars(sizes)))
  if recipes.size != camels { panic("the search finds a recipe that works for each camel") }
  Deal { terms, sizes, recipes }
}

pub fn Deal.rations(self) -> List<Liters> { @recipes.map(recipe => recipe.liters) }

// No player is ever stuck: whatever is in the jars, every ration can still be measured.
pub proof fn every_ration_can_be_measured(deal: Deal, jars: Jars, camel: Int) {
  require jars.sizes == deal.sizes and 0 <= camel < deal.rations().size

  spec emptied = jars.after(:empty(0)).after(:empty(1)).after(:empty(2)).after(:empty(3))
  claim any recipe: Recipe {
    recipe.liters == deal.rations()[camel] and recipe.works_from(emptied)
  }
}

fn is_riddle(recipe: Recipe) -> Bool { recipe.moves.size >= riddle_moves }

fn draw_sizes(terms: Terms, edit rng: Rng) -> Sizes {
  claim terms.allows(result)

  [
    terms.smallest,
    rng.between(terms.least(1), terms.most(1)),
    rng.between(terms.least(2), terms.most(2)),
    rng.between(terms.least(3), terms.most(3)),
  ]
}

fn draw_recipes(sizes: Sizes, camels: CamelCount, edit rng: Rng) -> List<Recipe> {
  var recipes = recipes_from(Jars(sizes))
  rng.shuffle(edit recipes)
  recipes.sort_by(recipe => not is_riddle(recipe))
  recipes.truncate(min(camels, recipes.size))
  recipes
}
