// Screens one stored file. A Verdict can only be made here, and is proved to be right for the file
// and the rules that it names.
import ./archive
import ./checks { Check }
import ./file_name
import ./interruption { yield_or_fail }
import ./proofs/renaming { only_extensions_matter }
import ./report_spec
import ./screener { Progress, Report, Screener }
import ./state { Contents, File, Piece, State }
import ./storage/reading { FileReader, PieceReader }
import ./storage/vault

// A screener, with the rules that it was made from.
pub type Judge { pub readonly rules: List<(Text, Check)>, screener: Screener }
  claim identical(@screener.rules, @rules)

pub fn Judge.new(take rules: List<(Text, Check)>) -> Judge {
  Judge { screener: Screener(rules), rules }
}

pub type Verdict {
  judge: Frozen<Judge>,
  names: List<Text>,
  content: List<Piece>,
  pub readonly report: Report,
}
  claim state.is_report_on(@report, @judge.rules, @names, @content)

pub fn Verdict.new(judge: Frozen<Judge>, file: File) -> Verdict {
  // An archive's report is the one from opening it.
  claim if succeeds and result.report.is_of_archive() {
    any archive.screen<FileReader>(_, _, _, _) returned opened { identical(result.report, opened) }
  }

  var progress = judge.screener.start()
  for at, piece in file.content {
    invariant state.are_bytes_of(file.content[..at], progress.bytes())

    feed_piece(judge.screener, edit progress, piece)
  }

  names = file.list_names()
  var report = judge.screener.report(progress, names)
  proof screener.report_shows_start(report, judge.rules, names, progress.bytes())
  if report.is_of_archive() {
    stored = FileReader(vault.given(), file.content)
    report = archive.screen(judge.screener, stored, report, archive.allowance_for(file.size()))
  }

  Verdict { judge, names, content: file.content, report }
}

const bytes_per_turn = 64 << 10

fn feed_piece(screener: Screener, edit progress: Progress, piece: Piece) {
  proved require screener.has_made(progress)
  spec earlier = (old progress).bytes()
  claim if succeeds {
    screener.has_made(progress)
      and earlier.is_prefix_of(progress.bytes())
      and piece.has_bytes(progress.bytes()[earlier.size..])
  }

  var reader = PieceReader(vault.given(), piece)
  while not reader.is_verified {
    invariant screener.has_made(progress) and progress.bytes() == earlier + reader.bytes

    screener.feed(edit progress, reader.next(bytes_per_turn))
    yield_or_fail("screening")
  }
}

// Whether it was made from this very file, and from the rules as they now stand. A rename that
// keeps the extension doesn't waste a scan, which may have taken minutes.
pub fn Verdict.is_current(self, now: State, file: File) -> Bool {
  claim if result {
    state.is_report_on(@report, now.checks(), file.names(), file.content)
  }

  // The order of the rules doesn't matter.
  prove every contents: Contents {
    if report_spec.are_same_rules(@judge.rules, now.checks())
        and report_spec.is_right_when_stored(@report, @judge.rules, @names, contents.bytes) {
      report_spec.is_right_when_stored(@report, now.checks(), @names, contents.bytes)
    }
  }

  proof only_extensions_matter(now.checks(), @names, file.names(), @content)
  file_name.have_same_extensions(@names, file.list_names())
    and @content == file.content
    and now.has_checks(@judge.rules)
}
