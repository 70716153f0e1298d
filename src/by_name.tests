// Opens what the tests keep in the folders "map" and "store".
import ./pager { Access, Pager }
import ./store { Store }

pub fn open_map(access: Access) -> Store { Store.open(pager.open_folder("map", access), access) }

pub fn open_pages(access: Access, path: Path = "store") -> Pager {
  Pager.open(pager.open_folder(path, access), access)
}
