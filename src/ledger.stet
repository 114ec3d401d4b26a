// What one computer has put on its disk: its blocks in sequence, with a loss record for each gap.

// Why a computer gave up on one of its blocks, as far as it can tell by itself.
pub table LossReason | text: Str {
  never_parked       | "it was never parked"
  nobody_has_it      | "nobody has it"
  no_answer          | "a computer doesn't answer"
}

pub type Outcome = written | lost(LossReason)

// The blocks from `first` up to, but not including, `end` all had this outcome.
pub data Record { first: Int, end: Int, outcome: Outcome }

pub spec fn names(record: Record, number: Int) -> Bool { record.first <= number < record.end }

pub spec fn says(records: [Record], number: Int, outcome: Outcome) -> Bool {
  any record in records { names(record, number) and record.outcome == outcome }
}

// `next` is the number of the first block that's neither written nor lost.
pub type Ledger { pub readonly records: List<Record> = [], pub readonly next: Int = 0 }
  // The records are in sequence, from block 0 to the one before `next`, with no gap or overlap.
  claim @next == if @records.is_empty() { 0 } else { @records[@records.size - 1].end }
  claim @records.is_empty() or @records[0].first == 0
  claim every i in 1..@records.size { @records[i].first == @records[i - 1].end }
  claim every record in @records { 0 <= record.first < record.end <= @next }

  // So each of those blocks is named exactly once.
  claim every number in 0..@next { @records.count(record => names(record, number)) == 1 }

pub fn Ledger.new() -> Ledger { Ledger {} }

// Records what became of the block whose turn it is.
pub fn Ledger.settle(edit self, number: Int, outcome: Outcome) {
  require number == @next
  claim @next == number + 1 and says(@records, number, outcome)

  // What was settled earlier stays as it was.
  claim every earlier in 0..number {
    every was: Outcome {
      says(@records, earlier, was) == says(old @records, earlier, was)
    }
  }

  if edit @records.last() is some(last) and last.outcome == outcome {
    last.end = number + 1
  } else {
    @records.push(Record { first: number, end: number + 1, outcome })
  }

  @next = number + 1
}
