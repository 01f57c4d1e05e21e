// The progress that all requests share. It's a copy of what's on disk, and follows each save.
import ./progress { Progress }
import ./replies { Change }
import ./reports { Report }
import ./storage

pub shared port Live = Served { change_in, record, reply_to }

pub type Served { progress: Progress }
  claim every method { identical(@progress.audit, old @progress.audit) }

pub fn Served.new(take progress: Progress) -> Served {
  claim identical(result.progress, old progress)

  Served { progress }
}

fn Served.change_in(self, datagram: [u8]) -> Change? {
  claim result == replies.change_in(@progress, datagram)

  replies.change_in(@progress, datagram)
}

// This is one call for all of a save's picks, so that no request is answered in between.
fn Served.record(edit self, picks: [Int], saved: [Report]) {
  require picks.size == saved.size
  claim before Progress.record(_, pick, report) {
    at = Progress.record.calls.size
    picks.get(at) == pick and saved.get(at) == report
  }

  claim Progress.record.calls.size == picks.size

  for at, pick in picks { @progress.record(pick, saved[at]) }
}

fn Served.reply_to(self, datagram: [u8], saved: [Report]) -> Text? {
  claim result == replies.reply_to(@progress, datagram, saved)

  replies.reply_to(@progress, datagram, saved)
}

// Returns the latest report of each pick that a change names, once it's on disk.
fn save(change: Change) -> List<Report> {
  // Only this change is saved, and the result is what the store returned.
  claim before storage.save_report(pick, report) {
    change is :report(submission) and pick == submission.pick and report == submission.report
  }

  claim before storage.save_tick_off(saved) { change is :tick_off(asked) and saved == asked }
  claim if succeeds {
    match change {
      :report(_) => last storage.save_report(_, _) returned latest and result == [latest]
      :tick_off(_) => last storage.save_tick_off(_) returned latest and result == latest
    }
  }

  claim fails == (storage.save_report failed _ or storage.save_tick_off failed _)

  match change {
    :report(submission) => [storage.save_report(submission.pick, submission.report)]
    :tick_off(tick_off) => storage.save_tick_off(tick_off)
  }
}

// Returns the reply to a datagram, once any reports in it have been saved. It's none if nothing
// should be sent.
pub fn respond_to(datagram: [u8]) -> Text? {
  // Only this datagram's reports are saved, and only what the store returns is ever shown.
  claim before Live.change_in(asked) { asked == datagram }
  claim before save(saved) {
    last Live.change_in(_) returned some(change) and saved == change
  }

  claim storage.save_tick_off.calls.size <= 1
  claim never uses storage.save_report except [save]
  claim never uses storage.save_tick_off except [save]
  claim before Live.record(picks, saved) {
    last save(change) returned latest and picks == change.picks() and saved == latest
  }

  // A report is answered as the store left it, and by then every other request sees it too.
  claim before Live.reply_to(asked, saved) {
    asked == datagram
      and if Live.change_in returned none {
        saved.is_empty()
      } else {
        last save(_) returned latest and saved == latest and Live.record called
      }
  }

  claim if save failed _ {
    result is none
  } else {
    last Live.reply_to(_, _) returned reply and result == reply
  }

  change = Live.change_in(datagram) else return Live.reply_to(datagram, [])

  // A save that fails may still have reached the disk, so neither `OK` nor a refusal is sure to be
  // true. The store logs the cause, and the handheld asks again.
  saved = save(change) catch _ { return none }

  // This is done for a repeat or a refusal too, in case the earlier save was one of those.
  Live.record(change.picks(), saved)
  Live.reply_to(datagram, saved)
}
