// The checks that keep a slip with files from spoiling a recording, a ledger or a copy.
part of main

// A refusal that can't say why, because its message would be added to the recording.
data SilentRefusal {}

// Refuses a run whose files clash, or whose copy can't or mustn't be saved. It changes nothing.
fn check_files(options: Options) {
  check_files_are_apart(options.recording.path(), options.ledger?.path(), options.out?.path())
  if options.out is some(out) {
    check_place_for_copy(out.path())
    if begins_like_ledger(out.path()) {
      fail refusal("--out looks like a ledger, which a copy may not replace")
    }
  }
}

// A run has up to four files: the recording, the ledger, the copy and the report. Here are all six
// pairs of them, in the order that they're refused. Only two pairs may ever share a file.
fn check_files_are_apart(recording: Path, ledger_path: Path?, out: Path?) {
  if out is some(path) {
    if io.is_same_file(recording, path) { fail refusal("--out is the recording itself") }

    // These two may share a terminal or /dev/null, where neither spoils the other.
    if io.is_same_file("/dev/stdout", path) and io.stat(path)?.kind != :char_device {
      fail refusal("--out is standard output, where the report goes")
    }
  }

  if ledger_path is some(path) {
    if io.is_same_file(path, "/dev/stdout") {
      fail refusal("--ledger is standard output, where the report goes")
    }

    // Saving through a link creates the file that it leads to.
    target = file_details.resolve_link(path)
    if is_same_name_or_file(target, recording) { fail refusal("--ledger is the recording itself") }
    if out is some(other) and is_same_name_or_file(target, file_details.resolve_link(other)) {
      fail refusal("--ledger is the same file as --out")
    }
  }

  // These two may share a pipe or a device, which keeps nothing.
  if is_same_plain_file("/dev/stdout", recording) {
    if is_same_plain_file("/dev/stderr", recording) { fail SilentRefusal {} }
    fail refusal("the recording is standard output, where the report goes")
  }
}

fn is_same_plain_file(one: Path, other: Path) -> Bool {
  io.is_same_file(one, other) and io.stat(one)?.kind == :file
}

// Names are compared as well as files, since a ledger may not exist yet, or another run may be
// replacing it. A pipe has no name to compare.
fn is_same_name_or_file(one: Path, other: Path) -> Bool {
  has_name = io.stat(other)?.kind is none | some(:file)
  (has_name and io.is_within(one, other) and io.is_within(other, one))
    or io.is_same_file(one, other)
}

// Fails if the copy would be a folder or a pipe, or has no folder to go in. Any other trouble is
// left for the save to find.
fn check_place_for_copy(path: Path) {
  if io.stat(path) is some(found) {
    if found.kind == :folder { fail io.error(path, :is_folder) }
    if found.kind == :pipe { fail io.error(path, :not_file) }
    return
  }

  // The limits deny a link that leads into a missing folder.
  target = file_details.resolve_link(path) catch io.Error { reason: :denied, .. } {
    fail io.error(path, :missing)
  }

  // A name that ends in a slash can only be a folder's, and there's none.
  if target.display().ends_with("/") { fail io.error(path, :missing) }

  // Unlike a `stat` of the folder, this doesn't need the limits to list it.
  if FileInfo.open_parent(target, :read) is :failed(reason) and reason is :missing | :not_folder {
    fail io.error(path, reason)
  }
}

// A file that can't be read isn't known to be a ledger, and may still be saved over. So this uses
// `read_exact`, which can't time out on one that can.
fn begins_like_ledger(path: Path) -> Bool {
  {
    file = file_details.open_regular_file(path)
    file.read_exact(0, min(file.size(), ledger.max_first_line_size)) is some(start)
      and ledger.has_first_line(start)
  } catch _ {
    false
  }
}

// A file that changes meanwhile is refused, since what was read may be half of each version. A pipe
// changes whenever it's written to, and can only be read as it comes.
fn read_recording(path: Path) -> List<u8> {
  file = io.open(path)
  before = file.stat()
  recording = file.read_all()
  if before.kind == :file and file.stat() != before { fail file.error(:changed) }
  recording
}
