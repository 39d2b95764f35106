import ./calendar { Month }
import ./samples { area, cove, with_no_limit }

fn names(meeting: Meeting) -> List<Text> { meeting.proposals().map(proposal => proposal.name) }

test "a change to a copy leaves the original alone" {
  var meeting = Meeting.new(cove(), with_no_limit([]))
  meeting.set_closures([area("AB", Month.all, ["nets"])])
  meeting.add(meeting.closures())
  meeting.set_closures([area("BA", Month.all, ["nets"])])
  expect names(meeting) == ["Proposal 1", "Proposal 2"]
  expect meeting.entries().map(entry => entry.impact.reef.protected) == [4, 2]
}

test "no two proposals get the same name, and none gets a blank one" {
  var meeting = Meeting.new(cove(), with_no_limit([]))
  expect meeting.rename(" Proposal 2 ")
  meeting.add([])
  expect not meeting.rename("Proposal 2") and not meeting.rename(" ")
  expect names(meeting) == ["Proposal 2", "Proposal 3"]
}

test "removing the only proposal leaves a blank one" {
  var meeting = Meeting.new(cove(), with_no_limit([Proposal { name: "Elders" }]))
  meeting.remove_current()
  expect names(meeting) == ["Proposal 1"]
}

type Step = turn | draw | clear | rename(Text) | duplicate | remove | set_limit(Limit?) | undo

test "the figures stay current, and undo leads back to the start" (steps: List<Step>) {
  start = [Proposal { name: "Elders", closures: [area("AB", [:january], ["nets"])] }]
  var meeting = Meeting.new(cove(), with_no_limit(start))
  for step in steps {
    match step {
      :turn => meeting.turn(-1)
      :draw => meeting.set_closures([area("BA", [:march], ["nets"])])
      :clear => meeting.set_closures([])
      :rename(name) => _ = meeting.rename(name)
      :duplicate => meeting.add(meeting.closures())
      :remove => meeting.remove_current()
      :set_limit(limit) => meeting.set_limit(limit)
      :undo => _ = meeting.undo()
    }

    expect meeting.current().impact == impact.assess(meeting.chart, meeting.closures())
  }

  while meeting.undo() {}
  expect meeting.proposals() == start and meeting.limit() is none
}
