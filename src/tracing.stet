// Puts one happening into words, for --trace.
import ./blocks { BlockId }
import ./messages { Message }
import ./node { Action }
import ./scenario { Scenario }
import ./world { Happening }

pub fn line(scenario: Scenario, happening: Happening) -> Text {
  what = match happening.change {
    :recorded(block) => "records {block.kind.name} block {block_name(scenario, block.id)}"
    :missed(id) => "is down, and misses {block_name(scenario, id)}"
    :crashed(wiped) => "crashes with {block_count(wiped.size)} in memory"
    :restarted => "restarts"
    :acted(action) => action_text(scenario, action)
  }

  "{happening.now} {scenario.computers[happening.node].name} {what}\n"
}

fn action_text(scenario: Scenario, action: Action) -> Text {
  match action {
    :stored(block, _, _) => "stores {block_name(scenario, block.id)}"
    :released(id) => "releases {block_name(scenario, id)}"
    :discarded(block) => "discards {block_name(scenario, block.id)}"
    :wrote(block, _) => "writes {block_name(scenario, block.id)}"
    :gave_up(id, reason) => "writes a loss record for {block_name(scenario, id)}: {reason.text}"
    :sent(envelope) => "to {scenario.computers[envelope.to].name}: {message_text(envelope.message)}"
  }
}

fn message_text(message: Message) -> Text {
  match message {
    :ask(slots) => "asks for room for {block_count(slots)}"
    :ask_with_spare(needed, spare) =>
      "asks for room for {block_count(needed)}, and {spare} more if it's spare"
    :promise(_, slots) => "promises room for {block_count(slots)}"
    :park(park) => "parks {block_count(park.blocks.size)}"
    :give_way(handover) => "wants to give way on {block_count(handover.blocks.size)}"
    :parked(receipt) => "has accepted {block_count(receipt.accepted.size)}"
    :news(news) => "{if news.replies_to is none { "has" } else { "replies with" }} news of {block_count(news.copies.size)}"
    :call(call) => "calls for {block_count(call.wanted.size)} below {call.below}"
    :answer(answer) => "answers with {block_count(answer.blocks.size)} below {answer.below}"
    :remind => "still has some of its blocks"
  }
}

fn block_name(scenario: Scenario, id: BlockId) -> Text {
  "{scenario.computers[id.owner].name}:{id.number}"
}

fn block_count(count: Int) -> Text { count.with_noun("block", "blocks") }
