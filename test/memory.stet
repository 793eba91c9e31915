// Checks that memory grows in step with a derivation's size, where blocks share their assumptions'
// ids. It's a script of its own, since only a whole process has a peak.

import argument { Block, Derivation, explain }
import unix

// That's 1 GB for 40,000 assumptions.
const bytes_per_assumption = 25_000

fn main() {
  // A process can start with the peak of the one that ran it.
  start = peak_bytes()

  // The smaller size goes first, so that quadratic growth fails before it fills the machine.
  for count in [10_000, 40_000] {
    limit = start + count * bytes_per_assumption
    check("a chain of {count}", chain(count), 6 * count + 2, limit)
    check("a fan of {count}", fan(count), 6 * count + 3, limit)
    check("a braid of {count}", braid(count), 7 * count + 3, limit)
  }
}

fn check(name: Str, derivation: Derivation, line_count: Int, limit: Int) {
  if explain(derivation, "G").lines.size != line_count {
    panic("the argument has the wrong number of lines")
  }

  Console.print("{name}: {peak_bytes() / 1_000_000} MB so far")
  if peak_bytes() >= limit { panic("that took too much memory") }
}

fn peak_bytes() -> Int {
  :ok(_, _, peak) = Process.resource_usage() else panic("the system reports a peak")
  peak
}

// Each assumption has a small block of its own, and the goal's block makes them all.
fn with_blocks(count: Int, shows: Str) -> Derivation {
  var derivation = Derivation()
  derivation.rule("so", "")
  derivation.fact("S0", "S0")
  for i in 1..=count {
    derivation.assumption("A{i}", "A{i}")
    derivation.fact("F{i}", "F{i}")
    derivation.step("C{i}", "C{i}", "so", ["A{i}", "F{i}"])
    derivation.step("L{i}", "L{i}", "so", blocks: [Block { assuming: ["A{i}"], shows: "C{i}" }])
  }

  assuming = List.filled_by(count, i => "A{i + 1}")
  derivation.step("G", "G", "so", blocks: [Block { assuming, shows }])
  derivation
}

// Each step depends on one more assumption than the last.
fn chain(count: Int) -> Derivation {
  var derivation = with_blocks(count, "S{count}")
  for i in 1..=count {
    derivation.step("S{i}", "S{i}", "so", ["S{i - 1}", "L{i}", "A{i}"])
  }

  derivation
}

// Each step depends on the same half of the assumptions, and on its own.
fn fan(count: Int) -> Derivation {
  var derivation = with_blocks(count, "Z")
  derivation.step("H", "H", "so", List.filled_by(count / 2, i => "A{2 * i + 1}"))
  for i in 1..=count { derivation.step("S{i}", "S{i}", "so", ["H", "L{i}", "A{i}"]) }
  derivation.step("Z", "Z", "so", List.filled_by(count, i => "S{i + 1}"))
  derivation
}

// One chain takes in the odd assumptions and another the even ones, and they're joined at each
// step.
fn braid(count: Int) -> Derivation {
  var derivation = with_blocks(count, "Z")
  for i in 1..=count {
    derivation.step("S{i}", "S{i}", "so", ["S{max(i - 2, 0)}", "L{i}", "A{i}"])
    derivation.step("J{i}", "J{i}", "so", ["S{i - 1}", "S{i}"])
  }

  derivation.step("Z", "Z", "so", List.filled_by(count, i => "J{i + 1}"))
  derivation
}
