// The folder that has the bytes of uploads, in one file for each piece. A piece is synced to disk
// before a change adopts it, and erased only after a change releases it, so a crash can't leave a
// row without its bytes. server/attachments doesn't suit, since it can't read a file back to screen
// it again.
import io
import settings
import server/slots
import ../state { database }

pub data Vault { folder: Path }

// The vault that main has set up.
pub fn given() -> Vault { settings.Given<Vault>.get().value }

pub fn Vault.make_folder(self) { io.make_folders(@folder) }

internal fn Vault.piece_path(self, id: Str) -> Path { "{@folder}/{id}" }

// A stray is a piece that no change has adopted, or that one has released.
internal fn Vault.erase_if_stray(self, piece: Str) {
  if not database.state().charges.has(piece) { @erase(@piece_path(piece)) }
}

internal fn Vault.erase(self, path: Path) {
  io.remove(path, durable: false)
  sync(@folder)
}

const max_syncs = 32

// A sync holds a file open while it waits, so all of the vault's take turns here.
internal fn sync(path: Path) {
  slots.run_when_free("vault syncs", () => max_syncs, forever, () => io.sync(path))
    else fail io.error(path, :canceled)
}
