// Adds archives, and puts each volume on its place's shelf.
part of chronicle

pub fn Chronicle.add_archive(edit self, code: Name, archive: Archive) {
  if @archive_ids.has(code.key) {
    fail Mistake { message: "there's already an archive with the code {code.text}" }
  }

  @history.archives.push(archive)
  @archive_ids[code.key] = ArchiveId.at(@history.archives, @history.archives.size - 1)
}

// Volumes come after the changes and the chapels, which may name their places.
pub fn Chronicle.add_volume(edit self, listing: Listing) {
  claim @history.villages == old @history.villages

  parish = @parish_id(listing.parish)
    else fail Mistake { message: "there's no parish called {listing.parish.text}" }
  archive = @archive_ids.get(listing.archive.key)
    else fail Mistake { message: "there's no archive with the code {listing.archive.text}" }

  Listing { form, sections, reference, note, .. } = listing
  @history.parishes[parish].volumes.push(Volume { form, sections, archive, reference, note })
}
