// What a cook says about their chili.

pub type DishName = Text
  where not it.is_blank() and it.char_count() <= 60, "Name your dish, in up to 60 characters."

pub type Allergens = Text where it.char_count() <= 80, "Keep this to 80 characters."

pub table Heat | label: Str | flames: Int {
  mild         | "Mild"     | 1
  medium       | "Medium"   | 2
  hot          | "Hot"      | 3
  fiery        | "Fiery"    | 4
}

// Tasters are shown the heat and the allergens. The name waits for the results.
pub data Dish { name: DishName, heat: Heat = :medium, allergens: Allergens = "" }
