// How the rows that earlier builds wrote are read. old_data.tests tries it on their own data.
part of state

pub File is store.Row {
  removed = ["is_queued"]
  sweep_rank as "sender_pieces"
}

// Version 2 missed hidden entries and unclear names, and version 1 didn't look inside archives. So
// an archive's is out of date whatever the rules are.
pub Screening is store.Row {
  version = 3
  fn upgrade(take old: ScreeningV2) -> Screening {
    rules_version = if old.report.is_of_archive() { no_version } else { old.rules_version }
    Screening { rules_version, report: old.report }
  }
}

data ScreeningV2 { rules_version: Int, report: Report }

pub ScreeningV2 is store.Row {
  version = 2
  fn upgrade(take old: ScreeningV1) -> ScreeningV2 {
    rules_version = if old.report.is_of_archive() { no_version } else { old.rules_version }
    ScreeningV2 { rules_version, report: old.report }
  }
}

data ScreeningV1 { rules_version: Int, report: Report }
pub ScreeningV1 is store.Row
