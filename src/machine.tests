// Reads and changes the disk of a simulated machine, from outside the program that's under test.
import io
import server/scenarios

// Uses the machine's disk as another program would, which may be between two steps of a run.
pub fn on_machine<R>(action: fn() -> R fails io.Error) -> R {
  scenarios.main_host().run_function(() => action() catch e { panic("{e}") })
}

pub fn file_names() -> List<Text> { scenarios.main_host().edit_disk(disk => disk.files.keys()) }

pub fn saved_text(name: Str) -> Text { scenarios.read_file(name) else panic("it wasn't saved") }

pub fn write_files(names: [Str], text: Str) {
  for name in names { scenarios.write_file(name, text) }
}

// Everything in a folder, even a hidden folder, with each file's contents.
pub fn files_in(folder: Path) -> List<(Text, List<u8>)> {
  on_machine(() => io.list_names(folder)).map(name => {
    path = "{folder.display()}/{name}"
    (path, scenarios.read_file_bytes(path) else [])
  })
}

// Returns the folder that a save keeps its drafts in, while there is one. Call it `on_machine`.
pub fn hidden_folder_in(folder: Path) -> Path? {
  names = io.list_names(folder)
  name = try names.first_where(name => name.starts_with(".saving~"))
  "{folder}/{name}"
}
