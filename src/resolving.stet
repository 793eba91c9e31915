// Finds the steps that a goal uses, checks the names in them, and puts them in order as nodes.
// Nothing is asked of the other steps, since a solver's dead ends are often unfinished.

import graph { Graph }
import ./derivation { Block, Derivation }
import ./node { Kind, Node }
import ./problem { Mention, Problem }

pub fn resolve(derivation: Derivation, goal: Str) -> List<Node> fails Problem {
  goal_step = derivation.steps.position(goal) else fail :unknown_goal(goal)
  var resolver = Resolver { derivation }
  for step in used_steps(derivation, goal_step) { resolver.add_step(step) }
  resolver.nodes
}

// Returns the steps that the goal uses, each after those that it relies on.
fn used_steps(derivation: Derivation, goal: Size) -> List<Size> fails Problem {
  // The graph numbers steps in the order that they're found.
  var found = Map<Size, ()>(), edges = List<List<Int>>()
  found[goal] = ()
  while edges.size < found.size {
    named = steps_named_by(derivation, found.key_at(edges.size))
    edges.push(named.map(step => found.position_or_insert(step, ())))
  }

  order = Graph.of_lists(edges).reverse_toposort() catch cycle {
    fail :circular(cycle.nodes.map(at => copy derivation.steps.key_at(found.key_at(at))))
  }

  order.map(at => found.key_at(at))
}

fn steps_named_by(derivation: Derivation, at: Size) -> List<Size> fails Problem {
  step = derivation.steps.key_at(at)
  :inference(inference) = derivation.steps.value_at(at).basis else return []
  if not derivation.rules.has(inference.rule) {
    fail :unknown_rule(Mention { step, name: inference.rule })
  }

  var named = inference.premises.map(name => look_up(derivation, step, name))
  for block in inference.blocks {
    for name in block.assuming {
      named.push(look_up(derivation, step, name))
      if derivation.steps[name].basis is not :assumption {
        fail :not_an_assumption(Mention { step, name })
      }
    }

    named.push(look_up(derivation, step, block.shows))
  }

  named
}

fn look_up(derivation: Derivation, step: Str, name: Str) -> Size fails Problem {
  derivation.steps.position(name) else fail :unknown_step(Mention { step, name })
}

// A block says that one statement follows from others, which go by their numbers.
type Statement = step(Text) | block((List<Size>, Size))

type Resolver {
  derivation: read Derivation,
  nodes: List<Node> = [],
  statements: Map<Statement, ()> = Map(),
  step_nodes: Map<Text, Size> = Map(),
  block_nodes: Map<(List<Size>, Size), Size> = Map(),  // By assumptions and conclusion.
}

fn Resolver.add_step(edit self, step: Size) {
  derivation = @derivation
  statement = @statements.position_or_insert(:step(derivation.steps.value_at(step).statement), ())
  node = match derivation.steps.value_at(step).basis {
    :fact => Node { kind: :fact, step, statement }
    :assumption => Node { kind: :assumption, step, statement }
    :inference(inference) => {
      var premises = inference.premises.map(id => @step_nodes[id])
      for block in inference.blocks { premises.push(@add_block(block)) }
      kind: Kind = if derivation.rules[inference.rule].is_routine { :routine } else { :inference }
      Node { kind, step, statement, premises }
    }
  }

  @step_nodes[derivation.steps.key_at(step)] = @nodes.size
  @nodes.push(node)
}

// Returns the node for a block. Steps that rely on the same block share one.
fn Resolver.add_block(edit self, block: Block) -> Size {
  conclusion = @step_nodes[block.shows]
  assumptions = Set.of(block.assuming.map(id => @step_nodes[id])).into_list()
  if assumptions.is_empty() { return conclusion }

  at = @block_nodes.get_or_insert((assumptions.sorted(), conclusion), @nodes.size)
  if at == @nodes.size {
    supposed = assumptions.map(assumption => @nodes[assumption].statement).sorted()
    statement = @statements.position_or_insert(:block((supposed, @nodes[conclusion].statement)), ())
    step = @nodes[conclusion].step
    @nodes.push(Node { kind: :block(assumptions), step, statement, premises: [conclusion] })
  }

  at
}
