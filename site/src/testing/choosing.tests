// Chooses from a list of wordings or layouts, for the tests that draw their histories.
import random

// By a number that was generated as a test's parameter.
pub fn pick(choices: [Str], number: u8) -> Str { choices[Int(number) % choices.size] }

// By dice, where a test makes too many choices to list as parameters.
pub fn one_of<T: Copy>(edit dice: random.Rng, choices: [T]) -> T {
  choices[dice.below(choices.size)]
}
