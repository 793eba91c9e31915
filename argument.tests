import ./src/sketching { derivation_of }
import ./tests/explaining { explained, unworded }

fn numbered(sketch: Str) -> Text {
  explained(sketch).lines
    .map(each => {
      if each.number is some(number) { "{each.step}={number}" } else { copy each.step }
    })
    .join(" ")
}

test "a chain that takes in facts as it goes needs no numbers" {
  expect numbered("D!; E!; F!; L < D E; G < L F") == "D E L F G"
  expect numbered("G!") == "G"
}

test "a line is numbered if it's cited from further down" {
  expect numbered("E!; F!; K < E; L < F; G < K L") == "E K=1 F L G"
  expect numbered("F!; K < F; L < K F; G < K L") == "F=1 K=2 L G"
}

test "a block is cited whole, by its first and last lines" {
  sketch = "A?; B?; X < B; Y < X; G < A,B:Y"
  lines = explained(sketch).lines
  expect numbered(sketch) == "A=1 B X Y=2 G"
  expect lines.map(each => each.depth) == [1, 1, 1, 1, 0]
  expect lines[0].role is :assumed and lines[1].role is :also_assumed
  expect lines[4].cites == [:block(Span { first: 0, last: 3 })]
}

test "a block that derives nothing ends by recalling its conclusion" {
  outer = explained("F!; A?; G < A:F").lines
  expect outer[2].role is :recalled and outer[2].cites == [:line(0)] and outer[2].depth == 1
  expect numbered("A?; G < A:A") == "A=1 A=2 G"
}

test "a premise that's named twice is cited once" {
  expect explained("F!; G < F F").lines[1].cites == [:line(0)]
}

test "a refusal names the assumption or the limit" {
  expect explained("F!; A?; G < F A") fails :open_assumption("A")
  stray = each("A", "B")
  expect explained("A?; B?; X < A B; G < {stray} A,B:X") fails :open_assumption(stray)
  expect explained("F!; G < F", Options { max_size: 1 }) fails :too_large(1)
}

test "the check of the last line refuses another conclusion, or the goal inside a block" {
  derivation = derivation_of("A?; G' < A; L < A:G'; G < L")
  lines = explain(derivation, "G").lines
  expect lines.map(each => copy each.statement) == ["A", "G", "L", "G"]
  count = each(0..=4)
  expect ends_with_goal(lines[..count], derivation, "G") == (count == 4)
}

test "an outline has no margin if nothing is numbered" {
  expect explained("E!; F!; L < E F; G < L").outline() == """
    E  [given]
    F  [given]
    L  [from the 2 lines above, by rule]
    G  [from the line above, by rule]
    """
}

test "an outline draws nested blocks, and keeps neighboring ones apart" {
  expect explained("F!; A?; B?; C?; X < A B F; Y < X; Z < B:Y C:A; G < A:Z").outline() == """
    1. F  [given]
    2. | A  [assumed]
    3. | | B  [assumed]
       | | X  [from 1, 2 and 3, by rule]
    4. | | Y  [from the line above, by rule]
       |
    5. | | C  [assumed]
    6. | | A  [recalled from 2]
    7. | Z  [from 3-4 and 5-6, by rule]
       G  [from 2-7, by rule]
    """
}

fn oddly_worded() -> Argument {
  var derivation = Derivation()
  derivation.rule("silent", "")
  derivation.rule("broken", "by a\nrule")
  derivation.step("axiom", "x =\n  x", "silent")
  derivation.step("goal", "∃y. y = x", "broken", ["axiom"])
  explain(derivation, "goal")
}

test "an outline copes with line breaks, an empty wording and a step with no premises" {
  expect oddly_worded().outline() == """
    x = x  [needs no premises]
    ∃y. y = x  [from the line above, by a rule]
    """
}

test "a line says which steps were folded into it" {
  argument = explained("F!; X ~ F; Y ~ X; G < Y")
  expect argument.lines[1].folded == ["X", "Y"]
  expect argument.outline() == """
    F  [given]
    G  [from the line above, by rule, after 2 routine steps]
    """
}

test "prose takes facts into the sentence that uses them" {
  expect explained("D!; E!; F!; K < D E; L < K F; G < L").prose()
    == "Since D and E, it follows that K, by rule. "
      + "And since F, it follows that L, by rule. So G, by rule."
  expect explained("G!").prose() == "We are given that G."
}

test "prose starts a paragraph when it puts a conclusion aside" {
  expect explained("D!; E!; F!; K < D; L < D E; G < K L F").prose(60) == """
    Since D (1), it follows that K (2), by rule.

    From (1), and since E, it follows that L, by rule. From this
    and (2), and since F, it follows that G, by rule.
    """
}

test "prose indents blocks" {
  sketch = "F!; A?; B?; C?; X < B; Y < X A F; Z < C:C C:Y; G < A,B:Z"
  expect explained(sketch).prose(60) == """
        Suppose that C (1). Then of course C (2).

    We are given that F (3).

        Suppose that A (4). Suppose also that B. Then X, by
        rule. From this, (3) and (4), it follows that Y (5), by
        rule.

            Suppose that C (6). Recall from (5) that Y (7).

        From (1-2) and (6-7), it follows that Z (8), by rule.

    From (4-8), it follows that G, by rule.
    """
}

test "prose joins up facts that are stated in a row" {
  expect explained("E!; F!; A?; X < A E F; G < A:X").prose().lines()[0]
    == "We are given that E (1). We are also given that F (2)."
}

test "prose loses no word, however narrow it is" {
  argument = explained("F!; A?; X < A F; G < A:X")
  expect argument.prose(each(0..12)).words().list() == argument.prose().words().list()
}

test "prose copes with line breaks, an empty wording and a step with no premises" {
  expect oddly_worded().prose() == "Note that x = x. So ∃y. y = x, by a rule."
}

test "wrapping keeps the spaces inside a statement" {
  var derivation = Derivation()
  derivation.fact("goal", `"a  b" isn't "a b"`)
  expect explain(derivation, "goal").prose(72) == `We are given that "a  b" isn't "a b".`
}

test "a line separator in a statement doesn't start a row that passes for a fact" {
  var derivation = Derivation()
  derivation.rule("rule", "")
  derivation.step("goal", "F  [given]\u{2028}G", "rule")
  expect explain(derivation, "goal").outline() == "F  [given] G  [needs no premises]"
}

test "the largest limit and width change nothing" {
  sketch = "F!; A?; X < A F; G < A:X"
  largest: Size = 1 << 56
  expect explained(sketch, Options { max_size: largest }).prose(largest)
    == explained(sketch).prose()
}

test "prose repeats a statement that's more than remind_beyond lines above the citing line" {
  sketch = "D!; E!; K < D; G < K D E"
  opening = "Since D (1), it follows that K, by rule. From this and"
  expect explained(sketch, Options { remind_beyond: each(0..=2) }).prose()
    == "{opening} (1: D), and since E, it follows that G, by rule."
  expect explained(sketch, Options { remind_beyond: 3 }).prose()
    == "{opening} (1), and since E, it follows that G, by rule."
}

test "a block, a recall and what's cited from straight below get no reminder" {
  sketch = each("F!; A?; G < A:F", "E!; F!; L < E; G < L F")
  expect explained(sketch, Options { remind_beyond: 0 }).prose() == explained(sketch).prose()
}

test "an outline's numbers line up on the right" {
  rows = unworded("F!; A?; B?; C?; D?; E?; G < A:F B:F C:F D:F E:F").outline().lines()
  expect rows[0] == " 1. F  [given]"
  expect rows[rows.size - 2] == "11. | F  [recalled from 1]"
  expect rows[rows.size - 1] == "    G  [from 2-3, 4-5, 6-7, 8-9 and 10-11]"
}

fn just_given(statement: Str) -> Argument {
  var derivation = Derivation()
  derivation.fact("G", statement)
  explain(derivation, "G")
}

test "wrapping counts a wide letter as two columns" {
  made = just_given("字字 字字 字字")
  expect made.prose(22) == "We are given that 字字\n字字 字字."
  expect made.prose(21) == "We are given that\n字字 字字 字字."
}

test "an outline tidies a statement's spaces and escapes nothing, and its line has it exactly" {
  made = just_given(" | a  \n\n b ")
  expect made.outline() == "| a b  [given]"
  expect made.lines.map(line => copy line.statement) == [" | a  \n\n b "]
}

test "statements that differ just in a line break are two, though they're written alike" {
  var derivation = Derivation()
  derivation.rule("rule", "")
  derivation.fact("E", "a\nb")
  derivation.fact("F", "a b")
  derivation.step("G", "G", "rule", ["E", "F"])
  expect explain(derivation, "G").outline() == """
    a b  [given]
    a b  [given]
    G  [from the 2 lines above]
    """
}

test "a blank wording goes unmentioned" {
  var derivation = Derivation()
  derivation.rule("rule", " \n")
  derivation.fact("F", "F")
  derivation.step("G", "G", "rule", ["F"])
  expect explain(derivation, "G").prose() == "Since F, it follows that G."
  expect explain(derivation, "G").outline() == "F  [given]\nG  [from the line above]"
}

test "a goal that's a fact needs a max_size of 1" {
  expect unworded("G!", Options { max_size: 0 }) fails :too_large(0)
  expect unworded("G!", Options { max_size: 1 }).outline() == "G  [given]"
}

fn outline_in_place(sketch: Str) -> Text {
  unworded(sketch, Options { facts_in_place: true }).outline()
}

test "a fact in place is given in each block that needs it, and again outside them" {
  expect outline_in_place("F!; A?; B?; X < A F; Y < B F; G < F A:X B:Y") == """
    1. | A  [assumed]
       | F  [given]
    2. | X  [from 1 and the line above]

    3. | B  [assumed]
       | F  [given]
    4. | Y  [from 3 and the line above]
       F  [given]
       G  [from 1-2, 3-4 and the line above]
    """
}

test "a block ends by giving its fact in place, and only recalls one that's in force" {
  expect outline_in_place("F!; A?; G < A:F") == """
    1. | A  [assumed]
    2. | F  [given]
       G  [from 1-2]
    """

  expect outline_in_place("F!; A?; L < F; G < L A:F") == """
    1. F  [given]
    2. L  [from 1]
    3. | A  [assumed]
    4. | F  [recalled from 1]
       G  [from 2 and 3-4]
    """
}

test "a fact stays outside a block that assumes its statement, and is still what's cited" {
  expect outline_in_place("F!; F'?; X < F' F; G < F':X") == """
    1. F  [given]
    2. | F  [assumed]
    3. | X  [from 1 and 2]
       G  [from 2-3]
    """
}

fn limited(sketch: Str, max_citations: Size) -> Argument {
  unworded(sketch, Options { max_citations })
}

const six_facts = "F1!; F2!; F3!; F4!; F5!; F6!"

test "max_citations folds as much of a chain as fits, from its earliest step" {
  sketch = "{six_facts}; R1 ~ F1 F2; R2 ~ R1 F3; R3 ~ R2 F4; R4 ~ R3 F5; G < R4 F6"
  expect limited(sketch, 3).prose()
    == "Since F1, F2 and F3, it follows that R2. And since F4 and F5, it follows that R4. "
      + "And since F6, it follows that G."
  expect limited(sketch, 4).prose()
    == "Since F1, F2, F3 and F4, it follows that R3. And since F5 and F6, it follows that G."
  expect limited(sketch, each(6, 1 << 56)) == unworded(sketch)

  derived = limited(sketch, each(0, 1)).lines.filter(shown => shown.role is :derived(_))
  expect derived.map(shown => copy shown.step) == ["R1", "R2", "R3", "R4", "G"]
  expect derived.all(shown => shown.cites.size == 2)
}

test "of two branches that don't both fit, the one with more citations is shown" {
  expect limited("{six_facts}; X ~ F1 F2; Y ~ F3 F4 F5; G < X Y", 4).prose()
    == "Since F3, F4 and F5, it follows that Y. And since F1 and F2, it follows that G."
}

test "a step is shown if max_citations leaves two lines that need it" {
  sketch = "{six_facts}; S ~ F1; X ~ S F2 F3; Y ~ S F4; G < X Y"
  expect unworded(sketch).prose() == "Since F1, F2, F3 and F4, it follows that G."
  expect limited(sketch, 3).prose()
    == "Since F1, it follows that S (1). And since F2 and F3, it follows that X. "
      + "From this and (1), and since F4, it follows that G."
}

test "the three options work together" {
  sketch = "{six_facts}; A?; R1 ~ A F1; R2 ~ R1 F2; R3 ~ R2 F3; X < R3 F1; G < A:X"
  options = Options { max_citations: 3, facts_in_place: true, remind_beyond: 3 }
  made = unworded(sketch, options)
  expect made.outline() == """
    1. | A  [assumed]
    2. | F1  [given]
       | F2  [given]
       | R2  [from 1, 2 and the line above, after 1 routine step]
       | F3  [given]
    3. | X  [from 2 and the 2 lines above, after 1 routine step]
       G  [from 1-3]
    """

  expect made.prose()
    == "    Suppose that A (1). And since F1 (2) and F2, it follows that R2. "
      + "From this and (2: F1), and since F3, it follows that X (3).\n\n"
      + "From (1-3), it follows that G."
  expect unworded(sketch, Options { ..options, remind_beyond: 4 }).prose()
    == made.prose().replace("(2: F1)", "(2)")
}

test "the check of max_citations only refuses a line that's over it and has a step folded in" {
  lines = explained("D!; E!; F!; L < D E F; R ~ L D; G < R").lines
  limit = each(0..=3)
  expect keeps_limit(lines, limit) == (limit >= 2)
}
