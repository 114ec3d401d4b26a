// Priority decides what's discarded, and nothing else.
import ./blocks { Block, BlockId }
import ./made_up
import ./nights { history_of, watch }
import ./scenario
import ./tracing
import ./world { Happening }

fn happenings_in(text: Str) -> List<Happening> {
  var all = List<Happening>()
  _ = watch(text, (_, happenings) => all.extend(happenings))
  all
}

fn discard_in(happening: Happening) -> Block? {
  if happening.change is :acted(:discarded(block)) { block } else { none }
}

test "priorities change nothing until they spare a block, by discarding a lower one of its kind" {
  set_time_limit(120s)
  shape = each(0..600)
  night = scenario.parse(made_up.mixed_text(shape))
  plain = happenings_in(made_up.mixed_text(shape))
  ranked = happenings_in(made_up.with_priorities(made_up.mixed_text(shape), shape))

  var priorities = Map<BlockId, Int>()
  for at, happening in ranked {
    if happening.change is :recorded(block) { priorities[block.id] = block.priority }
    if tracing.line(night, happening) == tracing.line(night, plain[at]) { continue }

    // A new block is stored just before the one that it displaces is discarded.
    [gone, ..] =
      ranked[at..].first_items(2).filter_map(each => discard_in(each)) else panic("a block goes")
    [spared, ..] = plain[at..].first_items(2).filter_map(each => discard_in(each))
      else panic("a block is spared")
    expect gone.kind == spared.kind and gone.priority < priorities[spared.id]
    return
  }

  expect ranked.size == plain.size
}

test "a block of low priority can sit in a lender while its owner discards a higher one" {
  account = history_of("""
    node A memory=40 disk=1
    node B memory=100 disk=1
    neighbors A B
    burst A rate=3 at=0 for=30
    burst A rate=100 at=35 for=1 priority=9
    """).accounts[0]
  expect account.lost.has((:event, 9, :discarded_by(0))) and account.written.has([0, 1, 0])
}
