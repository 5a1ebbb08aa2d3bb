// The state of the interface, and the actions that use files.
import ./contract { Contract }
import ./storage { Storage }

// A message that lasts until the next key.
pub type Notice = done(Text) | failed(Text)

pub data App { storage: Storage, terms: Contract, notice: Notice? = none }

pub fn App.open(storage: Storage) -> App { App { storage, terms: storage.read_contract() } }

pub fn App.reload_contract(edit self) {
  if @storage.contract_file is none {
    @notice = :failed("This is the built-in sample. To change it, start with a contract file.")
    return
  }

  terms = @storage.read_contract() catch e {
    @notice = :failed("Still using the earlier contract. {e.message}")
    return
  }

  @notice = :done(
    if terms == @terms { "The contract is unchanged." } else { "Loaded the changed contract." }
  )
  @terms = terms
}
