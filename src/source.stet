// The bytes of a file of forms, and a buffer that moves along them.
import io
import ./cells { padding, stopper }

pub type Source = memory(List<u8>) | file(io.File, size: Size)

pub fn Source.size(self) -> Size {
  match self {
    :memory(bytes) => bytes.size
    :file(_, size) => size
  }
}

fn Source.read(self, at: Size, edit into: [u8]) {
  match self {
    :memory(bytes) => into.copy_from(bytes[at..at + into.size])
    :file(file, _) => if file.read_at(at, edit into) < into.size { fail file.error(:changed) }
  }
}

// It holds `filled` bytes of the source, from `offset` on, and then the padding that Cells needs.
pub type Buffer { bytes: List<u8>, offset: Size, filled: Size = 0, at: Size = 0 }

pub fn Buffer.new(position: Size) -> Buffer {
  Buffer { bytes: List.filled(padding, stopper), offset: position }
}

pub inline fn Buffer.position(self) -> Size { @offset + @at }
pub inline fn Buffer.unread(self) -> [u8] { @bytes[@at..@filled] }
pub inline fn Buffer.skip(edit self, size: Size) { @at += size }
pub spec fn Buffer.rest(self) -> [u8] { @bytes[min(@at, @bytes.size)..] }

pub inline fn Buffer.padded(self) -> [u8] {
  claim result == @rest()

  @bytes[@at..]
}

// Reads about `wanted` bytes from the position on, and more than it had. Returns false, and changes
// nothing, if it already has the rest of the source.
pub fn Buffer.refill(edit self, source: Source, wanted: Size) -> Bool {
  if @offset + @filled >= source.size() { return false }

  size = min(max(wanted, 2 * @unread().size + 1), source.size() - @position())
  (@offset, @filled, @at) = (@position(), size, 0)
  @bytes.grow_to(size + padding, 0)
  source.read(@offset, edit @bytes[..size])
  @bytes[size] = stopper
  true
}
