// What the agency has defined. A deal can only name these, so that a misspelling can't get around
// an exclusive grant. Nothing here is ever changed or removed.
import server/store
import ./names { Name }
import ./rejection { Rejection }

pub data Listed {}

pub type Catalog { pub readonly titles: store.Table<Name, Listed> = store.Table() }
pub Catalog is store.Tables

pub fn Catalog.new() -> Catalog { Catalog {} }

pub fn Catalog.add_title(edit self, name: Name) {
  if @titles.has(name) { fail Rejection.exists }
  @titles.insert(name, Listed {})
}
