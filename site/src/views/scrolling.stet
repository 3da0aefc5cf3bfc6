// Where the page scrolls itself to as the day goes on, since on a phone the stage is likely to be
// off the top of the screen. Each scroll goes no further than it must, and if two things don't fit
// together, the one that's named last is in view.

// The stage, the words and the button.
pub fn show_passing() {
  Window.scroll_into_view("play")
  Window.scroll_into_view("picture")
}

// The train at the signal, with as much of her card and the caption as fits.
pub fn show_morning() {
  Window.scroll_into_view("stage")
  Window.scroll_into_view("picture")
}

// What can be finished tomorrow, with as much of the stage as fits.
pub fn show_tomorrow() {
  Window.scroll_into_view("stage")
  Window.scroll_into_view("tomorrow")
}
