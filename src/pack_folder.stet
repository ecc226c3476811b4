// Saves a pack's files in a folder of their own.
import file_details
import io
import system
import ./booklet
import ./key
import ./pack { Pack }
import ./page { Paper }
import ./refusal { Refusal }
import ./worksheet

// As for a single sheet, each key goes before its worksheet. The marking list goes last, so a
// folder that has it has the whole pack.
pub fn save(made: Pack, paper: Paper, path: Path) {
  folder = open_or_make(path)

  // Without the lock, two runs could both find the folder empty, and mix their packs.
  _lock = folder.lock()
  if first_name_in(folder) is some(name) { fail Refusal.folder_holds(name) }

  var keys = List<Text>(), worksheets = List<Text>()
  for index, one in made.sheets {
    number = index + 1
    keys.push(key.draw(one, paper, number))
    worksheets.push(worksheet.draw(one, paper, number))
    folder.save("key-{number.zero_pad(2)}.svg", keys[index])
    folder.save("sheet-{number.zero_pad(2)}.svg", worksheets[index])
  }

  folder.save("keys.html", booklet.bind(paper, "Match the Split Sticks: the keys", keys))
  folder.save("sheets.html", booklet.bind(paper, "Match the Split Sticks", worksheets))
  folder.save("answers.txt", made.marking_list())
}

// Unlike `io.Folder.open_or_create`, this doesn't make a missing parent.
fn open_or_make(path: Path) -> io.Folder {
  // Making a folder such as "." is invalid, so look first. Another run may still make it meanwhile.
  if not io.exists(path) {
    file_details.make_folder(path, 0o777) catch io.Error { reason: :exists, .. } {}
  }

  // The name is there by now, so it's only invalid if it's a link that leads round in a circle.
  found = io.stat(path) catch io.Error { reason: :invalid, .. } { none }
  if found?.kind != :folder { fail Refusal.not_a_folder }
  io.Folder.open_to_edit(path)
}

// This goes by byte order. The listing's own order is different if a name isn't UTF-8.
fn first_name_in(folder: io.Folder) -> Text? {
  folder.list_names().min_by(name => system.raw_name_bytes(name))
}
