// The mistakes that leave a text with no tree: it has no clear meaning, or it goes past a limit.
import ./tree { BlockKind, Location, max_autonumber }

// Code that walks the tree, here and in callers, uses stack for each level of blocks.
pub const max_nesting = 100

// In characters of the composed form. Each use of an alias gets its own copy of the full name.
pub const max_name_length = 200

// For all of a text's replies and deactivations, beyond the first place that each lists. With no
// limit, n optional calls and then n replies would list half of n squared.
pub const max_extra_places = 10_000_000

pub data ParseError { at: Location, mistake: Mistake }

pub type Mistake =
  | expected_name
  | expected_arrow
  | expected_colon
  | expected_placement
  | expected_line_end
  | unclosed_quote
  | name_taken(Text)
  | else_outside_alt
  | and_outside_par
  | end_outside_block
  | unclosed_block(BlockKind)
  | nested_too_deep
  | message_or_branch
  | name_too_long
  | too_many_places
  | leaves_par
  | expected_number
  // Has the last part of the number that an autonumber would have to be above.
  | number_goes_back(Int)
  // Has a character that's inside a line, and that only some editors end a line at.
  | unclear_line_break(Char)

pub ParseError is Shown {
  fn text(self) -> Text {
    explanation: Text = match @mistake {
      :expected_name => "expected a participant's name"
      :expected_arrow => "expected an arrow such as ->, --> or ->>"
      :expected_colon => "expected a colon before the text"
      :expected_placement => "expected over, left of or right of"
      :expected_line_end => "expected the end of the line"
      :unclosed_quote => "this quote isn't closed"
      :name_taken(name) => "{name} is already declared differently"
      :else_outside_alt => "else has to be directly inside an alt"
      :and_outside_par => "and has to be directly inside a par"
      :end_outside_block => "there's no block to end"
      :unclosed_block(kind) => "this {kind.name} has no end"
      :nested_too_deep => "blocks can't be nested more than {max_nesting} deep"
      :message_or_branch => "this could be a message or a new branch: "
        + "put the name in quotes, or start the label with a word"
      :name_too_long => "a name or an alias can't have more than {max_name_length} characters"
      :too_many_places => "replies and deactivations can't list more than "
        + "{max_extra_places.with_commas()} places in all, beyond the first of each"
      :leaves_par => "a break or a stop can't leave a par, whose other parts would be half done"
      :expected_number => "expected a whole number from 1 to {max_autonumber.with_commas()}"
      :number_goes_back(reached) =>
        "numbers have to rise, and this branch has already reached {reached}"
      :unclear_line_break(char) =>
        "some editors show U+{Int(char).hex(4).upper_ascii()} as a line break: "
          + "start a new line here, or remove it"
    }

    "{@at}: {explanation}"
  }
}
