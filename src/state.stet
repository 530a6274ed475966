// The stored data, and the rules that every change to it has to follow.
import server/attachments
import server/saved_state { Tx }
import server/store
import ./checks { Check }
import ./file_name { FileName }
import ./roles { Role }

// A file that has arrived in full. `content` has its pieces, in order.
pub data File { name: FileName, content: List<attachments.File>, received_at: Moment }

pub fn File.size(self) -> Int { @content.sum(piece => piece.blob.size) }

pub type RuleName = Text where 1 <= it.size <= 200
pub data Rule { name: RuleName, looks_for: Check, added_by: Text, added_at: Moment }

pub type State {
  pub files: store.Table<Text, File> = store.Table(),
  pub rulebook: store.Table<Text, Rule> = store.Table(),
  // Goes up whenever the rulebook changes, which puts every screening out of date at once.
  pub rules_version: Int = 0,
}

pub State is store.Tables

pub const database = saved_state.Database<State>.new()

// The name of the member who is making a change. Rows keep it, since accounts can be removed.
pub fn author_name(tx: Tx) -> Text {
  tx.members.get(tx.user_id)?.name else panic("the store checks that the caller is still a member")
}

pub State is saved_state.Stored {
  keeps_members = true
  keeps_files = true

  fn rules(before: State, after: State, edit tx: Tx) {
    // A new table won't compile until it's listed here.
    State { files, rulebook, rules_version } = after
    is_officer = tx.role >= Role.officer.rank

    files_are_fixed = files.all_changes(before.files, (_, was, now) => was is none or now is none)
    tx.guard_rule("a file's name and bytes never change", files_are_fixed)

    // Otherwise an exception to a rule could come to cover something else.
    rules_are_fixed =
      rulebook.all_changes(before.rulebook, (_, was, now) => was is none or now is none)
    tx.guard_rule("a rule is never edited", rules_are_fixed)

    officers_rules = rulebook.all_changes(before.rulebook, (_, _, _) => is_officer)
    tx.guard_rule("only officers change the rules", officers_rules)

    is_versioned = rules_version >= before.rules_version
      and rulebook.all_changes(before.rulebook, (_, _, _) => rules_version > before.rules_version)
    tx.guard_rule("changed rules get a new version", is_versioned)
  }
}
