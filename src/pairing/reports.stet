// Collects the pairing's warnings. Until the end, they wait in three lists:
// - `channel_warnings` has those that are about one channel. Each names its channel, so the proof,
//   which takes one channel at a time, can read it as it is.
// - A create gets one warning for all of its busy channels, which names none of them. So it waits
//   in `busy_creates`, which lists them for the proof.
// - So does a break or a stop, in the `culprits` of its Exits. It's kept there because a loop drops
//   its own Exits, whose breaks don't end the conversation and mustn't be warned of.

part of pairing

fn Pairing.all_warnings(take self) -> List<Warning> {
  claim (old self).reports(result)

  (at_exits, at_creates) = (@exit_warnings(), @create_warnings())
  var found = @channel_warnings
  found.append(at_exits)
  found.append(at_creates)
  found
}

fn Pairing.warn(edit self, at: Location, fault: Fault, channel: Channel) {
  spec from = (old self).view(channel)
  claim @only_changed(channel, old self)
  claim @view(channel) == (View { ..from, faults: from.faults + [fault.finding(at)] })

  @channel_warnings.push(Warning { at, concern: concern_for(fault, channel) })
}

type Fault = nothing_open | left_open | uneven

table concern_for(fault: Fault, channel: Channel) -> Concern {
  :nothing_open | :calls(link)       => :unmatched_reply(link)
  :left_open    | :calls(link)       => :unanswered_call(link)
  :uneven       | :calls(link)       => :uneven_calls(link)
  :nothing_open | :activations(name) => :not_active(name)
  :left_open    | :activations(name) => :left_active(name)
  :uneven       | :activations(name) => :uneven_activations(name)
}
