// The ways that opening or using a folder can fail.
import io

pub type Failure =
  | folder(io.Error)  // It can't be created or read.
  | busy              // It's already open (R21).
  | damaged(FileName, line_number: Size)
  | storage(StorageError)

pub type FileName = base | log

pub type StorageError =
  | failed(io.Error)      // A write, flush, rename or truncation failed.
  | query_only(io.Error)  // A checkpoint must succeed first, because opening met this error (R13).
