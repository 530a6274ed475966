// Gathers what's caught in an archive and its entries, as one finding for each rule.
import ./report_spec { adds_to, is_from }
import ./screener { CaughtEntry, EntryPath, Finding, Match, Reason, unopened }

const entries_shown = 10

pub type Findings { by_rule: Map<Text, Finding>, pub readonly own: ProofOnly<List<Finding>> }
  claim every first in @own { @by_rule.has(first.rule) }
  claim every rule, finding in @by_rule { finding.rule == rule and is_from(finding, @own) }

pub spec fn Findings.has(self, rule: Str) -> Bool { @by_rule.has(rule) }

// Nothing that was caught has been dropped since.
pub spec fn Findings.keeps(self, earlier: Findings) -> Bool {
  identical(@own, earlier.own) and every rule: Text {
    if earlier.has(rule) { @has(rule) }
  }
}

spec fn Findings.count(self, rule: Str) -> Int { @by_rule.get(rule)?.entry_count else 0 }

spec fn Findings.entries(self, rule: Str) -> [Frozen<CaughtEntry>] {
  if @by_rule.get(rule) is some(finding) and finding.entries is some(entries) {
    entries
  } else {
    []
  }
}

// Begins with what the rules found in the file's own bytes.
pub fn Findings.new(own: [Finding]) -> Findings {
  claim identical(result.own, own)

  var by_rule = Map<Text, Finding>()
  for finding in own { by_rule.put(finding.rule, finding) }

  Findings { by_rule, own: proof_only(own) }
}

pub fn Findings.add_entry(edit self, rule: Str, path: EntryPath, reason: Reason, matches: [Match]) {
  claim @has(rule) and @keeps(old self)

  // Every entry is counted, the first ten are given, and no other rule's finding changes.
  claim @count(rule) == (old self).count(rule) + 1
  claim if (old self).entries(rule).size >= 10 {
    @entries(rule) == (old self).entries(rule)
  } else {
    @entries(rule) == (old self).entries(rule) + [Frozen.of(CaughtEntry { path, reason, matches })]
  }

  claim every other: Text {
    other == rule or @by_rule.get(other) == (old @by_rule).get(other)
  }

  edit finding = @by_rule.get_or_insert(rule, Finding { rule, reason: :inside, matches: [] })
  finding.entry_count = (finding.entry_count else 0) + 1
  var entries = finding.entries.take() else []
  if entries.size < entries_shown {
    entries.push(Frozen.of(CaughtEntry { path, reason, matches }))
  }

  finding.entries = entries
}

// An empty path is the file itself.
pub fn Findings.add_unopened(edit self, path: EntryPath, reason: Reason) {
  claim @has(unopened) and @keeps(old self)

  if not path.is_empty() { return @add_entry(unopened, path, reason, []) }
  @by_rule.get_or_insert(unopened, Finding { rule: unopened, reason, matches: [] }).reason = reason
}

// Returns them in the order of their rules' ids, as a plain file's are.
pub fn Findings.finish(take self) -> List<Finding> {
  claim adds_to(result, @own)
  claim every rule: Text {
    @has(rule) == any finding in result { finding.rule == rule }
  }

  var all = List<Finding>()
  for _, finding in take @by_rule { all.push(finding) }

  all.sorted_by(finding => finding.rule[..])
}
