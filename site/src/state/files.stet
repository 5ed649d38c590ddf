// Files that leave the page.
import browser
import ../rules/exporting { csv_of }
import ./document

pub fn export_windows() {
  Files.download(File([csv_of(document.saved)], "{document.saved.title} windows.csv"))
}
