// What the tests do to the files of the simulated machine. A `name` is inside the folder "job".
import file_details
import io
import server/scenarios { main_host, read_file, remove_file, set_disk_fault, wait, write_file }

// A drawn wait between two changes to the files, in milliseconds.
pub type Gap = Int where 1 <= it <= 300

// Runs `work` on the machine's disk. If it fails, so does the test.
pub fn on_machine<R, E: Shown>(work: fn() -> R fails E) -> R {
  main_host().run_function(() => work() catch e { panic("{e}") })
}

// The simulated watch only finds what `write_file` has done later, and after any renames. This
// makes its events in order.
pub fn save_in_place(name: Str, drawing: Str) {
  on_machine(() => {
    file = io.open_to_write("job/{name}", durable: false)
    file.resize(0)
    file.write_at(0, drawing)
  })
}

pub fn open_and_close(name: Str) {
  on_machine(() => { _ = io.open_to_write("job/{name}", durable: false) })
}

pub fn rename(from: Str, to: Str) {
  on_machine(() => io.Folder.open_to_edit("job").rename(from, to))
}

pub fn link(name: Str, target: Str) {
  on_machine(() => file_details.make_symlink_below(io.Folder.open_to_edit("job"), name, target))
}

pub fn set_mode(name: Str, mode: Int) {
  job: Path = "job"
  path = job.inside(name) else panic("the name is inside the job")
  on_machine(() => file_details.chmod(path, mode))
}

pub fn has_file(name: Str) -> Bool { on_machine(() => io.Folder.open_to_read("job").exists(name)) }

// Each file that the program keeps, with what it holds.
pub fn register_files() -> Map<Text, Text?> {
  names = on_machine(() => io.list_names("job/register"))
  Map.of(names, name => (name, read_file("job/register/{name}")))
}

pub fn copy_count() -> Int {
  on_machine(() => io.list_names("job/register/drawings")).size
}

// Each file below a folder, with what it holds. It's none if there's no such folder.
pub fn tree(top: Str) -> Map<Text, Text?>? {
  if not on_machine(() => io.exists("./{top}")) { return none }
  entries = on_machine(() => io.walk("./{top}", _ => true))
  names = entries.filter(entry => entry.stat.kind is :file).map(entry => entry.name)
  Map.of(names, name => (name, read_file("{top}/{name}")))
}

// Keeps the watcher reading a file that has since been deleted, until the disk is set to `:ok`.
pub fn keep_watcher_busy() {
  write_file("job/survey.e57", "points")
  set_disk_fault(:stalled("job/survey.e57"))
  wait(1s)
  remove_file("job/survey.e57")
}
