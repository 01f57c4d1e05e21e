// The progress that all requests share. It's a copy of what's on disk, and follows each save.
import ./progress { Progress }
import ./protocol { Submission }
import ./replies
import ./reports { Report }
import ./terms

pub shared port Live = Served { submission_in, record, reply_to }

pub data Served { progress: Progress }

fn Served.submission_in(self, datagram: [u8]) -> Submission? {
  replies.submission_in(@progress, datagram)
}

fn Served.record(edit self, pick: Int, report: Report) { @progress.record(pick, report) }

fn Served.reply_to(self, datagram: [u8], saved: Report?) -> Text? {
  replies.reply_to(@progress, datagram, saved)
}

// Returns the reply to a datagram, once any report in it has been saved. It's none if nothing
// should be sent.
pub fn respond_to(datagram: [u8]) -> Text? {
  submission = Live.submission_in(datagram) else return Live.reply_to(datagram, none)

  // A save that fails may still have reached the disk, so neither `OK` nor a refusal is sure to be
  // true. The store logs the cause, and the handheld asks again.
  saved = terms.save_report(submission.pick, submission.report) catch _ { return none }

  // This is done for a repeat or a refusal too, in case the earlier save was one of those.
  Live.record(submission.pick, saved)
  Live.reply_to(datagram, saved)
}
