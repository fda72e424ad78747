// The design that's saved in the browser, which every tab shares.
import storage
import widgets/toasts
import ../model/design { Design }
import ../model/sample { sample_design }
import ./history

const storage_key = "satellite"

live slot = storage.slot(storage_key, sample_design(), on.outside_change: history.forget())

// The design as it was after the last finished change.
pub live design = @slot.value

// Whether what's saved couldn't be read, so that the design is the sample.
pub live is_unreadable = @slot.is_unreadable

pub fn text() -> Text? { Storage.get(:local, storage_key) }

// A tab that was frozen may have missed another's save. It then takes that design, and not `next`.
pub fn save(next: Design) -> ignorable Bool {
  shown = copy @design
  is_saved = @slot.change(newest => {
    if newest != shown { return false }
    newest = copy next
    true
  })

  if not is_saved {
    toasts.show("Another tab had changed the design. Here it is, so try again.", kind: :warning)
  }

  is_saved
}
