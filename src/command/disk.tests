// Reads what a run, such as one of `bundle_command`, has left on the simulated disk.
import file_details
import io
import server/scenarios { main_host }

pub const bundle_command = "hike --member 1 --bundle copy"

pub type Files = Map<Text, List<u8>>

pub fn names_at(dir: Path) -> List<Text> { main_host().run_function(() => io.list_names(dir)) }

// A scene's machine begins with a folder called data.
pub fn names_left() -> List<Text> { names_at(".").filter(name => name != "data") }

pub fn files_at(dir: Path) -> Files {
  main_host()
    .run_function(() => Map.of(io.list_names(dir), name => (name, io.read("{dir}/{name}"))))
}

pub fn mode_of(path: Path) -> Int? {
  main_host().run_function(() => file_details.metadata(path, false)?.mode)
}
