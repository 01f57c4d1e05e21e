// The progress that all requests share. It's a copy of what's on disk, and follows each save.
import ./progress { Progress }
import ./replies
import ./reports { Report }
import ./requests/reporting { Change, Receipt }
import ./storage

pub shared port Live = Served { change_in, record, reply_to }

pub type Served { progress: Progress }
  claim every method { identical(@progress.audit, old @progress.audit) }

pub fn Served.new(take progress: Progress) -> Served {
  claim identical(result.progress, old progress)

  Served { progress }
}

fn Served.change_in(self, datagram: [u8]) -> Change? {
  claim result == reporting.change_in(@progress, datagram)

  reporting.change_in(@progress, datagram)
}

// This is one call for all of a save's picks, so that no request is answered in between.
fn Served.record(edit self, picks: [Int], saved: [Report]) {
  require picks.size == saved.size
  claim before Progress.record(_, pick, report) {
    at = Progress.record.calls.size
    picks.get(at) == pick and saved.get(at) == report
  }

  claim Progress.record.calls.size == picks.size

  for at, pick in picks { @progress.record(pick, saved[at]) }
}

fn Served.reply_to(self, datagram: [u8], receipt: Receipt) -> Text? {
  claim result == replies.reply_to(@progress, datagram, receipt)

  replies.reply_to(@progress, datagram, receipt)
}

// Returns once the change is on disk.
fn save(change: Change) -> Receipt {
  // Only this change is saved, and the result is what the store returned.
  claim before storage.save_report(pick, report) { change.update == :report(pick, report) }
  claim before storage.save_pulled(picks, limit) {
    change.update == :pulled(picks) and limit == change.limit
  }

  claim if succeeds {
    match change.update {
      :report(_, _) => last storage.save_report(_, _) returned latest and result.latest == [latest]
      :pulled(_) => last storage.save_pulled(_, _) returned receipt and result == receipt
    }
  }

  claim fails == (storage.save_report failed _ or storage.save_pulled failed _)

  match change.update {
    :report(pick, report) => Receipt { latest: [storage.save_report(pick, report)] }
    :pulled(picks) => storage.save_pulled(picks, change.limit)
  }
}

// Returns the reply to a datagram, once any reports in it have been saved. It's none if nothing
// should be sent.
pub fn respond_to(datagram: [u8]) -> Text? {
  // Only this datagram's reports are saved, and only what the store returns is ever shown.
  claim before Live.change_in(asked) { asked == datagram }
  claim before save(saved) {
    last Live.change_in(_) returned some(change) and saved == change
  }

  claim storage.save_pulled.calls.size <= 1
  claim never uses storage.save_report except [save]
  claim never uses storage.save_pulled except [save]
  claim before Live.record(picks, saved) {
    last save(change) returned receipt
      and picks == change.update.picks()
      and saved == receipt.latest
  }

  // A report is answered as the store left it, and by then every other request sees it too.
  claim before Live.reply_to(asked, shown) {
    asked == datagram
      and if Live.change_in returned none {
        shown == Receipt {}
      } else {
        last save(_) returned receipt and shown == receipt and Live.record called
      }
  }

  claim if save failed _ {
    result is none
  } else {
    last Live.reply_to(_, _) returned reply and result == reply
  }

  change = Live.change_in(datagram) else return Live.reply_to(datagram, Receipt {})

  // A save that fails may still have reached the disk, so neither `OK` nor a refusal is sure to be
  // true. The store logs the cause, and the handheld asks again.
  receipt = save(change) catch _ { return none }

  // This is done for a repeat or a refusal too, in case the earlier save was one of those.
  Live.record(change.update.picks(), receipt.latest)
  Live.reply_to(datagram, receipt)
}
