// The program's files.
import io
import ./contract { Contract }

// With no contract file, the sample that's built in is used.
pub data Storage { contract_file: Path? }

pub data StorageError { message: Text }

pub fn Storage.read_contract(self) -> Contract {
  path = @contract_file else return Contract.sample()
  source = io.read(path) catch e { fail StorageError { message: "{e.unquoted()}" } }
  Contract.parse(source) catch e {
    fail StorageError { message: "{path.display()}: {e.reason}" }
  }
}
