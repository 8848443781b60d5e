// What the agency has defined. A deal can only name these, so that a misspelling can't get around
// an exclusive grant. Nothing here is ever changed or removed.
import server/store
import ./names { Name }
import ./rejection { Rejection }
import ./rights { Language, all_languages_name }
import ./territories { Territory, world_name }

const max_depth = 16

pub data Listed {}

pub type Catalog {
  pub readonly titles: store.Table<Name, Listed> = store.Table(),
  pub readonly languages: store.Table<Name, Listed> = store.Table(),
  pub readonly territories: store.Table<Name, Territory> = store.Table(),  // All but the world.
}

pub Catalog is store.Tables

pub fn Catalog.new() -> Catalog { Catalog {} }

pub fn Catalog.add_title(edit self, name: Name) {
  if @titles.has(name) { fail Rejection.exists }
  @titles.insert(name, Listed {})
}

pub fn Catalog.add_language(edit self, name: Name) {
  if name == all_languages_name or @languages.has(name) { fail Rejection.exists }
  @languages.insert(name, Listed {})
}

pub fn Catalog.add_territory(edit self, name: Name, parent: Territory) {
  // **Nesting.** A new territory lies just inside its parent, under its own name.
  claim if succeeds {
    @territories.row(name) is some(added)
      and added.lies_in(parent)
      and added.path == parent.path + [name]
  }

  if name == world_name { fail Rejection.exists }

  wanted = Territory { path: parent.path + [name] }
  if @territories.get(name) is some(existing) {
    fail if existing == wanted { Rejection.exists } else { Rejection.unmovable(existing) }
  }

  if parent.path.size >= max_depth { fail Rejection.limit("territories nest {max_depth} deep") }
  @territories.insert(name, wanted)
}

pub fn Catalog.title(self, name: Name) -> Name {
  if @titles.has(name) { name } else { fail Rejection.missing("title {name}") }
}

pub fn Catalog.language(self, name: Name) -> Language {
  if @languages.has(name) and Language.of(name) is some(language) { return language }
  fail Rejection.missing("language {name}")
}

pub fn Catalog.territory(self, name: Name) -> Territory {
  if name == world_name { return Territory { path: [] } }
  @territories.get(name) else fail Rejection.missing("territory {name}")
}
