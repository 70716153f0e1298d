// Reads pages as the file has them, whatever a journal may hold.
import io
import ./page { Damaged, Page }

pub fn read_page(file: io.File, number: page.Number) -> Page {
  Page.decode(number, read_start(file, number, page.size))
    else fail Damaged { detail: "page {number} fails its checksum" }
}

pub fn read_checksum(file: io.File, number: page.Number) -> List<u8> {
  read_start(file, number, page.checksum_size)
}

fn read_start(file: io.File, number: page.Number, size: Size) -> List<u8> {
  file.read_exact(number * page.size, size) else fail Damaged { detail: "page {number} is missing" }
}
