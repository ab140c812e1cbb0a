// The saves that this window has opened or written, which are the only good ones that it may
// replace. They're known by their bytes, so an exact copy counts too.
import sha256

// It's a port because the screen's task saves the year during play, and main's does on quitting.
pub port OwnSaves {
  add(contents: [u8])
  has(contents: [u8]) readonly -> Bool
}

pub shared type Memory { digests: Set<[u8; 32]> = Set() }

pub fn Memory.new() -> Memory { Memory {} }

pub Memory is OwnSaves {
  fn add(edit self, contents: [u8]) { @digests.add(sha256.sha256(contents)) }

  fn has(self, contents: [u8]) -> Bool { @digests.has(sha256.sha256(contents)) }
}

default OwnSaves = Memory.new()
