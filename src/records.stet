// The lines `CRC SEQ BODY` that both files are made of.
import crc
import file_details
import io
import streams
import system
import ./failures { Failure, FileName }
import ./syntax { Body }

pub data Record { seq: Int, body: Text }

pub fn line(seq: Int, body: Str) -> Text {
  covered = "{seq} {body}"
  "{checksum(covered)} {covered}\n"
}

fn checksum(covered: Str) -> Text {
  claim result.size == 8 and every digit in result.bytes { digit is '0'..='9' | 'a'..='f' }

  crc.crc32(0, covered).hex(8)
}

// The line comes without its LF.
fn parse(bytes: [u8]) -> Record? {
  (stated, some(covered)) = (try bytes.utf8()).cut(' ') else return none
  if stated != checksum(covered) { return none }
  (digits, some(body)) = covered.cut(' ') else return none
  seq = syntax.parse_number(digits) catch _ { return none }
  if seq == 0 { none } else { Record { seq, body } }
}

// What a record may have before and after its first space. A power cut can leave a zero anywhere.
const checksum_bytes = ascii_set("0123456789abcdef\0")
const covered_bytes = ascii_set("abcdefghijklmnopqrstuvwxyz0123456789 -=;\0")

// Returns whether an interrupted append could have left these bytes after the last LF (R11).
fn is_torn_write(bytes: [u8]) -> Bool {
  every at, byte in bytes {
    match at {
      0..=7 => checksum_bytes.has(byte)
      8 => byte is 0 | ' '
      else => covered_bytes.has(byte)
    }
  }
}

// A line has no LF but the one that ends it, and what's before that reads back as it was written.
pub proof fn line_reads_back(seq: Int, body: Str) {
  require seq >= 1, not body.has('\n')

  spec written = line(seq, body).bytes

  claim written.find('\n') == written.size - 1
  claim parse(written[..written.size - 1]) is some(record)
    and record.seq == seq
    and record.body == body
}

// Recovery rests on this: whatever body is written, with whatever SEQ, both are read back.
pub proof fn record_reads_back(seq: Int, body: Body) {
  require seq >= 1

  spec written = line(seq, body.text()).bytes

  claim written.find('\n') == written.size - 1
  claim parse(written[..written.size - 1]) is some(record)
    and record.seq == seq
    and syntax.parse_body(record.body) == body
}

// Reads a file's records in order. `whole_size` is where the last one read ends, and `is_torn` says
// whether it has met a torn write.
pub unique type Reader {
  name: FileName,
  file: io.File,
  lines: streams.LineReader,
  pub readonly whole_size: Size = 0,
  pub readonly is_torn: Bool = false,
}

// Returns none only if nothing has that name, not even a link that leads nowhere.
pub fn Reader.open(path: Path, name: FileName) -> Reader? fails Failure {
  is_there = io.exists(path) catch e { fail :folder(e) }
  if not is_there { return none }

  file = file_details.open_regular_file(path) catch e { fail :folder(e) }
  Reader { name, file, lines: streams.LineReader.new(system.no_limit) }
}

pub fn Reader.next(edit self) -> Record? fails Failure {
  has_line = @file.next_line(edit @lines) catch e { fail :folder(e) }
  if not has_line { return none }

  // `line()` would drop a CR too, which is damage here.
  bytes = @lines.line_with_ending().strip_suffix("\n") else {
    if not is_torn_write(@lines.line_with_ending()) { fail @damage() }
    @is_torn = true
    return none
  }

  @whole_size = @lines.at
  parse(bytes) else fail @damage()
}

pub fn Reader.rewind(edit self) {
  @lines = streams.LineReader.new(system.no_limit)
  (@whole_size, @is_torn) = (0, false)
}

// The failure that blames the line that was read last, or the first line of an empty file.
pub fn Reader.damage(self) -> Failure { :damaged(@name, max(@lines.number, 1)) }
