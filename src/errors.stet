// The mistakes that leave a text with no clear meaning, so that it has no tree.
import ./tree { Location }

pub data ParseError { at: Location, mistake: Mistake }

pub type Mistake =
  | expected_name
  | expected_arrow
  | expected_colon
  | expected_placement
  | expected_line_end
  | unclosed_quote
  | name_taken(Text)

pub ParseError is Shown {
  fn text(self) -> Text {
    explanation: Text = match @mistake {
      :expected_name => "expected a participant's name"
      :expected_arrow => "expected an arrow such as ->, --> or ->>"
      :expected_colon => "expected a colon before the text"
      :expected_placement => "expected over, left of or right of"
      :expected_line_end => "expected the end of the line"
      :unclosed_quote => "this quote isn't closed"
      :name_taken(name) => "{name} is already declared differently"
    }

    "{@at}: {explanation}"
  }
}
