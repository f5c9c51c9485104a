// All the files of a site.
import ./chapels
import ./history { History, ParishId, VillageId }
import ./pages/index_page
import ./pages/parish_page
import ./pages/village_page
import ./parishes

const stylesheet: Str = embed "pages/style.css"

// The path is below the site's folder.
pub data File { path: Text, contents: Text }

// Passes on each file as it's made, since a whole country's pages take gigabytes.
pub fn each_file<E>(history: History, write: fn(File) fails E) {
  // Village pages and parish pages only agree if this holds.
  proved require history.has_stays_within_lives()

  write(File { path: "index.html", contents: index_page.render(history).into_text() })
  write(File { path: "style.css", contents: stylesheet })
  named = chapels.by_village(history)
  for id: VillageId, village in history.villages {
    page = village_page.render(history, id, named[Int(id)])
    write(File { path: "villages/{village.name.key}.html", contents: page.into_text() })
  }

  members = parishes.members(history)
  standing = chapels.by_parish(history)
  for id: ParishId, parish in history.parishes {
    page = parish_page.render(history, id, members[Int(id)], standing[Int(id)])
    write(File { path: "parishes/{parish.name.key}.html", contents: page.into_text() })
  }
}
