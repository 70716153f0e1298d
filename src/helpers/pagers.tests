// Opens bare pages, with no map in them, which a test keeps in the folder "store" of its fake disk.
import ../pager { Access, Pager }

pub fn open_pages(access: Access, path: Path = "store") -> Pager {
  Pager.open(pager.open_folder(path, access), access)
}

pub fn empty_store() -> Pager {
  pager.create("store", "")
  open_pages(:writing)
}
