// Puts other notes on show, with the brush and the camera back at their start.
import ./brush
import ./camera
import ./nursery { Saved }
import ./samples { Sample }

// Shows a sample, or the family's own notes for none.
pub fn show(sample: Sample?) {
  nursery.choose(sample)
  brush.clear()
  camera.reset()
}

pub fn save_and_show(notes: Saved) {
  nursery.save(notes)
  show(none)
}
