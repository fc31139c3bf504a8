// Small pictures that the ticket and the list of heaps share.
import ./food { Ingredient }

pub view Swatch(ingredient: Ingredient) {
  <span class="swatch swatch-{ingredient.name}"></span>
}

// A box for each step of heat up to the one that burns, colored by what that step does to the food.
pub view HeatMeter(ingredient: Ingredient, heat: Int) {
  <span class="meter" role="img" aria-label="{heat.with_noun("step", "steps")} of heat">
    for step in 1..=ingredient.burned_at {
      <i class="step-{ingredient.doneness(step).name}" class.reached={step <= heat}></i>
    }
  </span>
}
