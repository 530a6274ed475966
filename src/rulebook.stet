// The officers' routes for the rules. A rule can't be edited: add its replacement, and remove it.
import error
import json { Json }
import server/http { Created, Reply, Request, Response }
import server/saved_state { Tx }
import server/verbs { Verbs }
import ./checks { Check }
import ./matcher
import ./paging { Page, Paging }
import ./roles { Officer }
import ./screener
import ./screening
import ./state { Rule, RuleName, State, author_name, database }

const max_rules = 2_000

pub fn add_routes(edit router: http.Router<Text>) {
  router.read("GET /rules", list)
  router.write("POST /rules", add)
  router.write("DELETE /rules/:id", remove)
}

data RuleView is Json { id: Text, name: Text, looks_for: Check, added_by: Text, added_at: Moment }

fn view(id: Str, rule: Rule) -> RuleView {
  Rule { name, looks_for, added_by, added_at } = rule
  RuleView { id, name, looks_for, added_by, added_at }
}

fn list(_: Officer, request: Request, wanted: Paging) -> Page<RuleView> {
  database.read(request, state => {
    page = state.rulebook.all().page(wanted.from, wanted.limit, (id, rule) => view(id, rule))
    Page { items: page.items, next: page.next }
  })
}

data NewRule is Json { name: RuleName, looks_for: Check }

fn add(officer: Officer, request: Request, new: NewRule) -> Response {
  database.write(request, officer, (state, tx) => {
    if not has_room_for(state, new.looks_for) {
      fail error.conflict(
        "There's no room for this rule. Remove another first.",
        code: "rulebook_full",
      )
    }

    id = tx.new_id()
    rule = Rule {
      name: new.name,
      looks_for: new.looks_for,
      added_by: author_name(tx),
      added_at: tx.now,
    }

    state.rulebook.insert(id, rule)
    note_change(edit state, edit tx)
    Created(view(id, rule)).respond()
  })
}

fn has_room_for(state: State, wanted: Check) -> Bool {
  bytes_used = state.rulebook.all().values().sum(rule => rule.looks_for.size())
  state.rulebook.size() < max_rules and bytes_used + wanted.size() <= matcher.max_total_bytes
}

fn remove(officer: Officer, request: Request, id: Str) -> Response {
  database.write(request, officer, (state, tx) => {
    if id == screener.unopened {
      fail error.conflict("This rule is built in.", code: "built_in")
    }

    if not state.rulebook.has(id) { fail error.not_found() }
    state.rulebook.remove(id)
    _ = state.exceptions.remove_range(:under(id))
    note_change(edit state, edit tx)
    http.empty(204)
  })
}

fn note_change(edit state: State, edit tx: Tx) {
  state.rules_version += 1
  screening.start_sweep(edit tx)
}
