// The warnings that something couldn't be saved. Each shows until it's dismissed or no longer true.
import ./records

// What a warning is about, by its entry's id.
pub type Unsaved = portrait(Text) | measurements(Text)

pub var showing = Map<Unsaved, Text>()

// `name` is the creature's.
internal fn raise(unsaved: Unsaved, name: Str) {
  @showing[unsaved] = match unsaved {
    :portrait(_) => "{name}'s portrait couldn't be saved. Download it before you leave."
    :measurements(_) => "{name}'s measurements couldn't be saved. Download them before you leave."
  }
}

pub fn dismiss(unsaved: Unsaved) { _ = @showing.swap_remove(unsaved) }

// A save includes every earlier change that failed, whichever portrait it's for.
task withdraw_once_saved {
  run while records.is_all_saved and not @showing.is_empty()

  @showing.clear()
}
