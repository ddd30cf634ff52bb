// A test that says `with library` gets an empty fake disk, on which to call the library directly.
import system { FakeDisk }

with Fs, Disk, FileInfo, FileControl = FakeDisk.new()
