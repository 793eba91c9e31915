// Runs the passes that take a derivation to its final layout.

import ./budget { Budget, TooLarge }
import ./derivation { Derivation }
import ./facts { check_same_facts, uses_fact }
import ./folding { fold_routine }
import ./giving { give_facts_in_place }
import ./layout { OpenAssumption }
import ./lemmas/finding { check_lemmas, find_lemmas }
import ./lemmas/opening { open_with_lemmas }
import ./merging { lay_out_merged }
import ./node { Node, drop_repeated_premises }
import ./problem { Problem }
import ./resolving { resolve }

pub data Options {
  should_fold: Bool = true,  // If this is false, routine steps are shown like any others.

  // The most steps and blocks to lay out. A step is repeated in each separate block whose
  // assumption it depends on, so an argument can be exponentially longer than its derivation.
  // This also limits the work of laying them out, as budget.stet describes.
  max_size: Size? = none,

  // The most lines and blocks that a line may cite if anything is folded into it. Routine steps
  // that don't fit are shown.
  max_citations: Size? = none,

  // Gives each fact straight above the first line that cites it, even inside a block, and again if
  // it's needed after that block has closed.
  facts_in_place: Bool = false,

  // Prose repeats the statement of a line that it cites from more than this many lines below.
  remind_beyond: Size? = none,

  // The ids of the steps to open with, in order. Each has a line of its own, even if it's routine.
  lemmas: List<Text> = [],
}

pub fn arrange(derivation: Derivation, goal: Str, options: Options) -> List<Node> fails Problem {
  claim if succeeds {
    unfolded(derivation, goal, options.max_size) returns whole and every fact: Text {
      uses_fact(derivation, result, result.size - 1, fact)
        == uses_fact(derivation, whole, whole.size - 1, fact)
    }
  }

  var layout = unfolded(derivation, goal, options.max_size)
  check_lemmas(derivation, options.lemmas)
  var named = List<Size>()
  if not options.lemmas.is_empty() {
    lemmas = find_lemmas(derivation, options.lemmas, layout)
    opened = open_with_lemmas(layout, lemmas, options.max_size) catch refusal {
      fail :too_large(refusal.limit)
    }

    if not check_same_facts(layout, opened.layout) {
      panic("a lemma waits if a fact would be lost")
    }

    layout = opened.layout
    named = opened.named
  }

  if options.should_fold { layout = fold_routine(layout, named, options.max_citations) }
  if options.facts_in_place { layout = give_facts_in_place(layout) }
  layout
}

// Returns the layout with all of its routine steps.
pub fn unfolded(derivation: Derivation, goal: Str, max_size: Size?) -> List<Node> fails Problem {
  nodes = resolve(derivation, goal)
  simplest_layout(nodes, max_size) catch refusal {
    match refusal {
      OpenAssumption { step } => fail :open_assumption(derivation.steps.key_at(step))
      TooLarge { limit } => fail :too_large(limit)
    }
  }
}

fn simplest_layout(take nodes: List<Node>, max_size: Size?) -> List<Node>
    fails OpenAssumption | TooLarge {
  // A premise is copied into each block that repeats its step, so a repeated one would add up.
  drop_repeated_premises(edit nodes)

  var budget = Budget(nodes, max_size)
  lay_out_merged(nodes, edit budget)
}
