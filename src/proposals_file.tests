import ./map_file
import ./samples { area, cove, cove_text, lagoon, plans, random_plans, with_no_limit }

fn elders() -> Proposal {
  Proposal { name: "Elders", closures: [area("BA", [:may], ["nets"])] }
}

fn complaint(contents: Str) -> Text {
  _ = decode(cove(), contents) catch e { return e.message }
  "accepted"
}

test "proposals read back as they were saved" (name: Text, chosen: List<Month>) {
  months = Month.all.filter(month => chosen.has(month))
  proposals = [
    elders(),
    Proposal { name, closures: [area("AC CB", months, [])] },
    Proposal { name },
  ]
  expect decode(cove(), encode(cove(), with_no_limit(proposals))).work.proposals == proposals
}

test "every closure, edge, month and kind of gear is read back" (seed: u64) {
  proposals = plans() + random_plans(seed)
  expect decode(lagoon(), encode(lagoon(), with_no_limit(proposals))).work.proposals == proposals
}

test "only a closure of all gear spreads to gear that's added to the map" {
  closures = [0, 1, 2].map(spared => area("AB", [:may], cove().gear[spared..]))
  saved = encode(cove(), with_no_limit([Proposal { name: "Mixed", closures }]))
  richer = map_file.parse(cove_text.replace("gear: nets", "gear: spears, nets"))
  expect decode(richer, saved).work.proposals[0].closures.map(area => area.gear.join(" "))
    == ["spears nets traps", "traps", ""]
}

test "a closure that spared one kind of gear still spares it under a new name" {
  renamed = map_file.parse(cove_text.replace("traps", "pots"))
  expect decode(renamed, encode(cove(), with_no_limit([elders()]))).work.proposals == [elders()]
}

test "a closure whose spared gear has left the map covers new gear only once it's saved again" {
  nets_only = Chart { ..cove(), gear: ["nets"] }
  with_lamps = Chart { ..cove(), gear: ["nets", "lamps"] }
  saved = encode(cove(), with_no_limit([elders()]))
  expect decode(with_lamps, saved).work.proposals[0].closures[0].gear == ["nets"]

  saved_again = encode(nets_only, decode(nets_only, saved).work)
  expect decode(with_lamps, saved_again).work.proposals[0].closures[0].gear == ["nets", "lamps"]
}

test "in a file that doesn't say what the map was, a closure keeps the gear that it lists" {
  saved = `{"proposals": [{"name": "Old", "closures": [{"months": ["may"], `
    + `"edges": [{"from": "the mast", "to": "the rock"}], "gear": ["nets", "traps"]}]}]}`
  richer = map_file.parse(cove_text.replace("gear: nets", "gear: spears, nets"))
  expect decode(richer, saved).work.proposals[0].closures == [area("AB", [:may], ["nets", "traps"])]
}

test "an edge follows its landmarks when the map is corrected" {
  corrected = map_file.parse(cove_text.replace("##B###", "###Z##").replace("B the", "Z the"))
  saved = encode(cove(), with_no_limit([elders()]))
  edge = decode(corrected, saved).work.proposals[0].closures[0].edges[0]
  expect (edge.from.key, edge.from.square.column, edge.closed_side()) == ('Z', 3, :east)
}

test "what doesn't fit the map is refused" {
  saved = encode(cove(), with_no_limit([elders()]))
  expect complaint(saved.replace("rock", "reef"))
    == "Elders: the map has no landmark called `the reef`"
  expect complaint(saved.replace("nets", "lines")) == "Elders: the map has no gear called `lines`"
  expect complaint(saved.replace("rock", "mast")).contains("both of its landmarks")
  expect complaint(`{"proposals":[{"name":"P","closures":[{"edges":[],"months":[],"gear":[]}]}]}`)
    == "P: a closure has no edges"
  expect complaint(each("", "shopping list", saved.replace("may", "smarch"))) != "accepted"
}

test "any limit is read back, and changes nothing else" (limit: Limit?) {
  without = decode(lagoon(), encode(lagoon(), with_no_limit(plans())))
  expect decode(lagoon(), encode(lagoon(), Work { proposals: plans(), limit }))
    == Contents { ..without, work: Work { ..without.work, limit } }
}

test "an older file has no limit" {
  expect decode(cove(), `{"proposals": []}`).work.limit is none
}

test "a limit that couldn't have been set is refused" {
  expect complaint(`{"proposals": [], "limit": ` + each("0", "100", "12.5", `"half"`) + "}")
    .contains("limit")
}

test "a file with no limit doesn't mention one" {
  expect not encode(cove(), with_no_limit([elders()])).contains("limit")
}
