// Removes the files that merges and killed writers leave behind.
part of store

// Removes every segment that `head` doesn't list, such as those that were merged away. That head
// has to be durable, or a power cut could bring back one that needs them.
fn Writer.remove_unlisted_segments(edit self, head: Head) {
  listed = head.segments.map(reference => segments.file_name(reference.number))
  @sweep(
    folder => for name in folder.list_names() {
      if segments.is_file_name(name) and not listed.has(name) {
        folder.remove(name, durable: false)
      }
    }
  )
}

// Removes just what a writer left of the next segment, which no head has listed. So the view's head
// has to be the latest, but needn't be durable.
fn Writer.remove_next_segment(edit self) {
  name = segments.file_name(@transaction.view.head.next_segment_number())
  @sweep(folder => folder.remove(name, durable: false))
}

// Runs `remove_segments`, and then removes any temporary files. A failure is only a warning, since
// this is tried again with the next segment.
fn Writer.sweep(edit self, remove_segments: fn(io.Folder) fails io.Error) {
  {
    remove_segments(@transaction.view.folder)

    // This can only go by the path. It removes nothing that's in use, so it can't harm another
    // store.
    _ = file_changes.remove_temps(@path)
  } catch e {
    @warn("couldn't remove an unused file: {e}")
  }
}
