// Finds the recordings that --strike names.
import ./recording { Recording }
import ./show

// Returns the name of each recording that's struck, once.
pub fn struck(names: [Text], recordings: [Recording]) -> List<Text> {
  named = recordings.filter_map(each => if names.any(name => is_named(each, name)) {
    some(each.file)
  } else {
    none
  })

  Set.of(named).keys()
}

// Returns each name that strikes nothing, once.
pub fn unmatched(names: [Text], recordings: [Recording]) -> List<Text> {
  Set.of(names).keys().filter(name => not recordings.any(each => is_named(each, name)))
}

fn is_named(recording: Recording, name: Str) -> Bool {
  spells(name, recording.file) or (recording.export is some(export) and spells(name, export.file))
}

// She may have copied the name from the Files column, or had her shell complete it.
fn spells(name: Str, file: Str) -> Bool { name == file or name == show.as_cell(file) }
