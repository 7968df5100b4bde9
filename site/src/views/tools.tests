import test_tabs { wait }
import ../testing/controls { download_file }
import ../testing/designs { design_of, enlarged }
import ../testing/visit { open_page, saved_design }

with test_tabs

test "the download is the print at full size, named for its title" {
  set_time_limit(120s)
  tab = open_page(design_of([:ring]))
  tab.type("Title of the print", "For Ada")
  tab.reload()
  expect tab.value("Title of the print") == "For Ada"

  // The lace isn't woven yet, so the download has to wait for it.
  file = download_file(tab)
  expect file.name == "for-ada.png" and file.body[1..4] == "PNG".bytes
  expect (file.body.be32(16), file.body.be32(20)) == (some(2400), some(3000))

  wait(100ms)
  expect download_file(tab).body == file.body and tab.downloads().size == 2
}

test "a title keeps its first 48 letters, and a print with none is saved as lace.png" {
  set_time_limit(240s)
  tab = open_page(until: :searched)
  (title, typed) = ("Title of the print", "abcdefghij".repeat(5))
  tab.type(title, "")
  for letter in typed.chars { tab.press("{letter}") }
  expect tab.value(title) == typed.first_bytes(48) and saved_design(tab).title == tab.value(title)
  tab.type(title, "")
  expect download_file(tab).name == "lace.png"
}

test "an empty print can't be downloaded" {
  expect open_page(design_of([])).is_disabled("Download")
}

test "a print whose layers are all lost at these masses isn't downloaded, and the page says why" {
  set_time_limit(120s)
  tab = open_page(design_of([:eight]))
  notice = "The print has no paths in it, so there's nothing to download."
  tab.click("Twins")
  tab.click("Download")
  wait(100ms)
  expect tab.is_visible(notice)

  tab.click("Earth & Moon")
  _ = download_file(tab)
  expect tab.downloads().size == 1
}

test "a print whose layers would all hit an enlarged world isn't downloaded" {
  set_time_limit(120s)
  tab = open_page(enlarged(design_of([:four_petals]), 16))
  tab.click("Download")
  wait(100ms)
  expect tab.is_visible("The print has no paths in it, so there's nothing to download.")
  expect tab.downloads().is_empty()
}
