// The lines of a finished argument.

pub data Line {
  step: Text,  // The id of the step that it shows.
  statement: Text,
  role: Role,
  depth: Size,  // How many blocks it's inside. An assumption is inside the block that it opens.
  cites: List<Citation> = [],
  number: Int? = none,
  folded: List<Text> = [],  // The ids of the routine steps that it stands for, earliest first.
}

pub type Role =
  | given
  | assumed        // This opens a block.
  | also_assumed   // This is a further assumption of the same block.
  | derived(Text)  // This holds the wording of the rule.
  | recalled       // This repeats an earlier line, to end a block that had nothing left to derive.

// Citations hold positions in the list of lines, and not the numbers that the reader sees.
pub type Citation = line(Size) | block(Span)

// A whole block, from its first assumption to its conclusion.
pub data Span { first: Size, last: Size }
