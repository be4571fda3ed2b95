// A browser wipes its canvases when the GPU is reset. Each has `losses` in its key, and so is then
// made and painted again.
import browser

pub var losses = 0

// The event doesn't bubble, so it's heard on its way down.
pub fn count_losses() {
  document.on_contextrestored(_ => @losses += 1, capture: true)
}
