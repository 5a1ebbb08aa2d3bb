// The program's files.
import file_details
import io
import json
import ./archive { Archive, NoNumbersLeft }
import ./audit
import ./contract { Contract }
import ./json_errors { Culprit }

// With no contract file, the sample that's built in is used.
pub data Storage { contract_file: Path?, quotes_file: Path, export_file: Path }

pub data StorageError { message: Text }

// A contract's file, and the text that was loaded from it. That's shared, since the App is copied
// at every key.
pub type WatchedFile { path: Path, loaded: Frozen<List<u8>> }

// The sample has no file to watch, and nor does a pipe, which gives its text only once.
pub fn Storage.read_contract(self) -> (Contract, WatchedFile?) {
  path = @contract_file else return (Contract.sample(), none)
  (kind, source) = (io.stat(path)?.kind, io.read(path)) catch e {
    fail StorageError { message: "{e.unquoted()}" }
  }

  terms = Contract.parse(source) catch e {
    fail StorageError { message: "{path.display()}: {e.reason}" }
  }

  (terms, if kind == :file { WatchedFile { path, loaded: Frozen.of(source) } } else { none })
}

// A file that can't be read counts as changed. This runs at every key, so it doesn't wait for a
// pipe that has taken the file's place, or read on past the size that was loaded.
pub fn WatchedFile.has_changed(self) -> Bool {
  now = file_details.open_regular_file(@path).read_all(@loaded.value.size) catch _ { return true }
  now != @loaded.value
}

// The screen stands still while another run has the file, so this doesn't wait long.
const wait_for_turn = 5s

fn Storage.decode_archive(self, contents: [u8]) -> Archive {
  claim if succeeds {
    every saved in result.quotes { audit.flaw_in(saved.quote) is none }
  }

  archive = json.decode_saved<Archive>(contents) catch e {
    culprit = json_errors.culprit_in(contents, e, "quotes", item => item.at("number").as_int())
    message = if culprit is some(Culprit { identity: number, field: some(field) }) {
      "{@quotes_file.display()}: quote {number} can't be read: {field}: {e.reason}"
    } else {
      "{@quotes_file.display()} doesn't hold saved quotes: {e}"
    }

    fail StorageError { message }
  }

  for saved in archive.quotes {
    flaw = audit.flaw_in(saved.quote) else continue
    fail StorageError {
      message: "{@quotes_file.display()} is damaged: quote {saved.number} {flaw.message}",
    }
  }

  archive
}

pub fn Storage.read_archive(self) -> Archive {
  contents = io.read(@quotes_file) catch e {
    if e.reason is :missing { return Archive.new() }
    fail StorageError { message: "{e.unquoted()}" }
  }

  @decode_archive(contents)
}

// Changes what the file holds now, which may include other runs' quotes. Returns the changed
// archive, and what `change` returned.
pub fn Storage.change_archive<T>(
  self,
  change: readonly fn(edit Archive) -> T fails NoNumbersLeft,
) -> (Archive, T) {
  var archive = Archive.new(), answer: T? = none
  io.update(@quotes_file, wait: wait_for_turn, contents => {
    archive = if contents is some(bytes) { @decode_archive(bytes) } else { Archive.new() }
    answer = change(edit archive) catch _ {
      fail StorageError { message: "{@quotes_file.display()} has no quote numbers left" }
    }

    json.encode(archive).into_bytes()
  }) catch io.Error(e) {
    fail StorageError { message: "{e.unquoted()}" }
  }

  (archive, answer else panic("an update that succeeds has made its change"))
}

// Whether writing to `path` would write `file`, which may not be there yet.
fn leads_to(path: Path, file: Path) -> Bool {
  if io.stat(path) is not none or io.stat(file) is not none { return io.is_same_file(path, file) }
  io.is_within(file_details.resolve_link(path), file_details.resolve_link(file))
}

pub fn Storage.write_export(self, contents: Str) {
  {
    if @contract_file is some(path) and leads_to(@export_file, path) {
      fail StorageError { message: "{@export_file.display()} is the contract." }
    }

    if leads_to(@export_file, @quotes_file) {
      fail StorageError { message: "{@export_file.display()} is the quotes file." }
    }

    io.save(@export_file, contents)
  } catch io.Error(e) {
    fail StorageError { message: "{e.unquoted()}" }
  }
}
