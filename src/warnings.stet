// What's suspicious in a diagram that still has a clear meaning. Each warning is about something
// that happens on at least one way through the diagram, and perhaps not on all of them. Only a
// tangled par (README.md) can lead to a warning that's true of none.
import ./tree { Location }

pub data Warning { at: Location, concern: Concern }

pub type Concern =
  // At a reply that may have no call to answer.
  | unmatched_reply(Link)
  // At a call that may still be open when the diagram ends.
  | unanswered_call(Link)
  // At an alt, opt or loop. Which calls are open after it depends on the way through it.
  | uneven_calls(Link)
  // The same three, for the activations of the participant that's named.
  | not_active(Text)
  | left_active(Text)
  | uneven_activations(Text)
  // At a message or an event that needs this participant to exist.
  | destroyed(Text)
  | not_created(Text)
  // At a create.
  | already_exists(Text)
  // At a stop, or a break that's in no loop. Some call or activation may be open at its end.
  | open_at_exit
  // At a create. A call to or from this participant may be open, and would outlive the old one.
  | open_at_create(Text)

// The direction of a call. Its reply goes the other way.
pub data Link { caller: Text, callee: Text }

pub Link is Shown {
  fn text(self) -> Text { "from {@caller} to {@callee}" }
}

pub Warning is Shown {
  fn text(self) -> Text {
    explanation = match @concern {
      :unmatched_reply(link) => "there may be no open call {link} for this reply"
      :unanswered_call(link) => "this call {link} may never be answered"
      :uneven_calls(link) => "the ways through this block leave different calls {link} open"
      :not_active(name) => "{name} may not be active here"
      :left_active(name) => "this activation of {name} may never end"
      :uneven_activations(name) =>
        "the ways through this block leave different activations of {name} open"
      :destroyed(name) => "{name} may have been destroyed"
      :not_created(name) => "{name} may not have been created yet"
      :already_exists(name) => "{name} may already exist"
      :open_at_exit => "this block may end the conversation with a call or an activation still open"
      :open_at_create(name) => "a call to or from {name} may still be open when it's created"
    }

    "{@at}: {explanation}"
  }
}
