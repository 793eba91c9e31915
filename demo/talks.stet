// Explains a search which shows that some talks don't fit into one slot fewer. Its argument is the
// number of talks, which is 3 if it's left out.

import argument { Block, Derivation, Options }

const names = "ABCDEFGH"
const readable = Options { max_citations: 4, facts_in_place: true, remind_beyond: 5 }

type TalkCount = Int where 3 <= it <= 8

fn main() -> u8 {
  count = talk_count() else {
    Log.line("the number of talks has to be from 3 to 8")
    return 2
  }

  Console.print(argument.explain(search_log(count), "clash", readable).prose(width: 72))
  0
}

fn talk_count() -> TalkCount? {
  [word, ..] = Env.args() else return 3
  TalkCount.of(try word.to_int())
}

fn search_log(count: TalkCount) -> Derivation {
  var log = Derivation()
  log.routine_rule("taken", "")
  log.rule("cases", "")

  for talk in 0..count {
    log.fact("needs {talk}", "{name(talk)} needs a slot")
    for slot in 1..count {
      log.assumption("{talk} in {slot}", "{name(talk)} is in slot {slot}")
      for other in 0..talk {
        statement = "{name(other)} can't share slot {slot} with {name(talk)}"
        log.fact("apart {other} {talk} {slot}", statement)
      }
    }
  }

  search(edit log, count, [], "clash")
  log
}

// Adds a step `id`, which shows that the first talks can't be in the slots that were chosen.
fn search(edit log: Derivation, count: TalkCount, chosen: [Int], id: Str) {
  talk = chosen.size
  var premises: List<Text> = ["needs {talk}"], blocks = List<Block>()
  for slot in 1..count {
    next = "{id} {slot}"
    if chosen.find(slot) is some(other) {
      reasons: List<Text> = ["{other} in {slot}", "apart {other} {talk} {slot}"]
      log.step(next, "{name(talk)} is not in slot {slot}", "taken", reasons)
      premises.push(next)
    } else {
      // allow(may-not-terminate): each call has one fewer slot free.
      search(edit log, count, chosen + [slot], "{next} fails")
      blocks.push(Block { assuming: ["{talk} in {slot}"], shows: "{next} fails" })
    }
  }

  log.step(id, "the talks don't fit", "cases", premises, blocks)
}

fn name(talk: Int) -> Text { names[talk..talk + 1] }
