// Calls the office's old Python code, through old_format.py.
import ./records { Household }

pub data Unreadable { line: Int, message: Text }

pub port OldFormat {
  read(file: [u8]) readonly -> List<Household> fails Unreadable

  // Only tests call the old writer, to compare the new one with it.
  write(households: [Household]) readonly -> List<u8>
}
