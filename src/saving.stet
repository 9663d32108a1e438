// Saves a picture. Writing it takes one core about as long as painting it takes the others, so the
// two overlap wherever they can.
import file_changes
import file_details
import io
import parallel
import ./png { Encoder }

// `paint` is given a row's number, and fills the row with indexes into the palette. Nothing shows
// at the path until `wait_for_turn` has returned, and nothing ever does if that fails.
pub inline fn save<E>(
  path: Path,
  take encoder: Encoder,
  wait_for_turn: fn() fails E | io.Error,
  paint: pure fn(Int, edit [u8]),
) {
  var batch = List<u8>(), has_begun = false
  if is_plain_file(path) {
    file_changes.save_by_writer(path, out => {
      has_begun = true
      var next = List<u8>()
      encoder.fill(edit batch, paint)
      while not encoder.is_done() {
        _ = parallel.both_complete(() => out.add(batch), () => encoder.fill(edit next, paint))
        swap(edit batch, edit next)
      }

      out.add(batch)
      wait_for_turn()
    }) catch e {
      if has_begun { fail e }
    }
  }

  if has_begun { return }

  // This takes links, pipes and devices too. If there's anything wrong with the path, it says what.
  wait_for_turn()
  io.save_or_print(path, add => {
    while not encoder.is_done() {
      encoder.fill(edit batch, paint)
      add(batch)
    }
  })
}

// A name that's free counts as one.
fn is_plain_file(path: Path) -> Bool {
  found = file_details.metadata(path, follow: false) catch _ { return false }
  found is none or found?.kind == :file
}
