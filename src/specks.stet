// Tells dirt from drawing. A speck is a patch with fewer than a hundredth as many marks as the
// largest.
import ./drawing { Drawing }
import ./patches { each_patch }

// The patches are measured twice, since a list of them could be much larger than the drawing.
pub fn rubbed_out(rows: Drawing) -> Drawing {
  var largest = 0, clean = rows
  each_patch(rows, patch => { largest = max(largest, patch.marks) })
  each_patch(rows, patch => {
    if 100 * patch.marks < largest { patches.erase(edit clean, patch) }
  })

  clean
}
