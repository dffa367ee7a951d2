// Looks at the copies that are already in the store. One that can't be read is reported and isn't
// used, so a damaged snapshot doesn't stop new ones.
import file_details
import io
import unix { Metadata }
import ./attributes { Attributes }
import ./source

fn warn(failure: io.Error) { Log.line("linksnap: can't use an earlier copy: {failure}") }

// Returns none unless `parent` has a folder of this name.
pub fn subfolder(parent: io.Folder, name: Str) -> io.Folder? {
  parent.subfolder(name) catch e {
    if e.reason is not :missing | :not_folder | :link { warn(e) }
    return none
  }
}

// Returns the file of this name, if it differs from the one that's wanted in its bytes at most.
pub fn lookalike(folder: io.Folder, name: Str, size: Int, wanted: Attributes) -> Metadata? {
  claim if result is some(found) {
    found.kind is :file and found.size == size and attributes.of(found) == wanted
  }

  looked_up = file_details.metadata_in(folder, name) catch e {
    warn(e)
    return none
  }

  found = try looked_up
  if found.kind is :file and found.size == size and attributes.of(found) == wanted {
    found
  } else {
    none
  }
}

// Compares a lookalike with the original by content.
pub fn matches(folder: io.Folder, name: Str, original: source.File) -> Bool {
  original.matches(folder.open(name)) catch io.Error(failure) {
    warn(failure)
    false
  }
}
