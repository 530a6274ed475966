// The stored data, and the rules that every change to it has to follow.
import server/attachments
import server/saved_state { Tx }
import server/store
import ./file_name { FileName }

// A file that has arrived in full. `content` has its pieces, in order.
pub data File { name: FileName, content: List<attachments.File>, received_at: Moment }

pub fn File.size(self) -> Int { @content.sum(piece => piece.blob.size) }

pub type State { pub files: store.Table<Text, File> = store.Table() }
pub State is store.Tables

pub const database = saved_state.Database<State>.new()

pub State is saved_state.Stored {
  keeps_members = true
  keeps_files = true

  fn rules(before: State, after: State, edit tx: Tx) {
    // A new table won't compile until it's listed here.
    State { files } = after

    files_are_fixed = files.all_changes(before.files, (_, was, now) => was is none or now is none)
    tx.guard_rule("a file's name and bytes never change", files_are_fixed)
  }
}
