// Keeps each received file as a plain file, named by its SHA-256. So a partner never chooses a
// path, and no save can replace one file's bytes with another's.
import codec
import io
import sha256

pub data Archive { folder: Path }

// Only `Archive.save` can make one, so it shows that a file is on disk.
pub type Saved { pub readonly digest: Text }

pub fn digest_of(content: [u8]) -> Text { codec.hex(sha256.sha256(content)) }

pub fn open(folder: Path) -> Archive {
  io.make_folders(folder)
  Archive { folder }
}

pub fn has_files(folder: Path) -> Bool {
  io.stat(folder)?.kind == :folder
    and io.walk(folder, enter: _ => true).any(entry => entry.stat.kind != :folder)
}

fn Archive.path_of(self, digest: Str) -> Path { "{@folder}/{digest}" }

pub fn Archive.save(self, content: [u8]) -> Saved {
  claim if succeeds {
    result.digest == digest_of(content) and any io.save(path, bytes, durable) returned _ {
      path == @path_of(result.digest) and bytes == content and durable
    }
  }

  digest = digest_of(content)
  io.save(@path_of(digest), content)
  Saved { digest }
}
