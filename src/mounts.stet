// A disk that's mounted in a snapshot is no part of it, so deleting the snapshot has to stop there.
import file_details
import io
import unix { FileInfo }

// Opens a folder, and fails with :cross_device if something is mounted on it.
pub fn subfolder_on_same_mount(parent: io.Folder, name: Str) -> io.Folder {
  folder = parent.subfolder(name)
  if not is_same_mount(parent, folder) { fail parent.error(name, :cross_device) }
  folder
}

// A bind mount may be of the same device, but Linux only tells mounts apart since 5.8.
fn is_same_mount(first: io.Folder, second: io.Folder) -> Bool {
  if FileInfo.id_of(first.handle) is :ok(one) and FileInfo.id_of(second.handle) is :ok(other) {
    return one.mount == other.mount
  }

  file_details.metadata_of(first).device == file_details.metadata_of(second).device
}
