// Each dish has a color, which it keeps wherever it's shown.

// styles/page.css has the classes color-0 to color-7, so a ninth dish starts on them again.
const colors = 8

// The number in a dish's class, from its place in the meal.
pub fn color_of(dish: Size) -> Int { dish % colors }

expect [0, 7, 8, 9].map(color_of) == [0, 7, 0, 1]
