// The ids of the elements that a view draws and the game looks for on the screen.

// The canvas that a dish is drawn on.
pub fn dish_picture(place: Size) -> HtmlName { "dish-{place + 1}" }

// The words on a strain's card that name its parents.
pub fn parents_of(strain: Size) -> HtmlName { "parents-{strain}" }
