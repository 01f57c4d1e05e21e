// The progress that all requests share. It's a copy of what's on disk, and follows each save.
import ./progress { Progress }
import ./protocol { Submission }
import ./replies
import ./reports { Report }
import ./terms

pub shared port Live = Served { submission_in, record, reply_to }

pub type Served { progress: Progress }
  claim every method { identical(@progress.audit, old @progress.audit) }

pub fn Served.new(take progress: Progress) -> Served {
  claim identical(result.progress, old progress)

  Served { progress }
}

fn Served.submission_in(self, datagram: [u8]) -> Submission? {
  claim result == replies.submission_in(@progress, datagram)

  replies.submission_in(@progress, datagram)
}

// This is one call for all of a save's picks, so that no request is answered in between.
fn Served.record(edit self, picks: [Int], saved: [Report]) {
  require picks.size == saved.size
  claim before Progress.record(_, recorded_pick, recorded) {
    any at, pick in picks { recorded_pick == pick and recorded == saved[at] }
  }

  claim Progress.record.calls.size == picks.size

  for at, pick in picks { @progress.record(pick, saved[at]) }
}

fn Served.reply_to(self, datagram: [u8], saved: [Report]) -> Text? {
  claim result == replies.reply_to(@progress, datagram, saved)

  replies.reply_to(@progress, datagram, saved)
}

// Returns the reply to a datagram, once any report in it has been saved. It's none if nothing
// should be sent.
pub fn respond_to(datagram: [u8]) -> Text? {
  // Only this datagram's report is saved, and only what the store returns is ever shown.
  claim before Live.submission_in(asked) { asked == datagram }
  claim before terms.save_report(pick, report) {
    last Live.submission_in(_) returned some(submission)
      and pick == submission.pick
      and report == submission.report
  }

  claim before Live.record(picks, saved) {
    last terms.save_report(pick, _) returned latest and picks == [pick] and saved == [latest]
  }

  // A report is answered as the store left it, and by then every other request sees it too.
  claim before Live.reply_to(asked, saved) {
    asked == datagram
      and if Live.submission_in returned none {
        saved.is_empty()
      } else {
        last terms.save_report(_, _) returned latest and saved == [latest] and Live.record called
      }
  }

  claim if terms.save_report failed _ {
    result is none
  } else {
    last Live.reply_to(_, _) returned reply and result == reply
  }

  submission = Live.submission_in(datagram) else return Live.reply_to(datagram, [])

  // A save that fails may still have reached the disk, so neither `OK` nor a refusal is sure to be
  // true. The store logs the cause, and the handheld asks again.
  saved = terms.save_report(submission.pick, submission.report) catch _ { return none }

  // This is done for a repeat or a refusal too, in case the earlier save was one of those.
  Live.record([submission.pick], [saved])
  Live.reply_to(datagram, [saved])
}
