import random
import ./samples { any_campaign, file_for, named }

const sample: [u8] = embed "../test/data/every_field.json"

test "a campaign is read with its curves, limits and groups" {
  campaign = parse(sample)
  expect campaign.budget == 100_050
  expect campaign.groups
    == [Group { name: "Broadcast", limit: 70_000 }, Group { name: "Agency", limit: 80_000 }]
  expect campaign.channels.map(channel => (channel.min_buy, channel.max_spend))
    == [(20_000, 90_000), (1, max_cents), (1, max_cents)]
  expect campaign.channels.map(channel => "{channel.groups}") == ["[0, 1]", "[0]", "[1]"]
  expect campaign.channels[0].curve.response(40_000) == 25_000_000
  expect campaign.channels[1].curve.response(500) == 4_159_054
  expect campaign.channels[2].curve.response(1_500) == 2_750_000
}

// The proofs are about the campaign that's read, so a slip here would get past all of them.
test "any campaign is read as it was written" (seed: u64) {
  var rng = random.new(seed)
  campaign = named(any_campaign(edit rng, seed))
  expect parse(file_for(campaign)) == campaign
}

// Returns what's said of the sample once `from` has been replaced in it.
fn complaint(from: Str, to: Str) -> Text {
  _ = parse(sample.replace(from, to)) catch e { return e.message }
  "nothing"
}

test complaint {
  "1000.50", "-1"                     => `"budget": must be 0 to 1000000000000`
  "1000.50", "1000.505"               => `"budget": must have at most 2 digits after the point`
  "1000.50", "1e13"                   => `"budget": must be 0 to 1000000000000`
  "min_buy", "minimum"                => `"channels[0]": line 3: the name at column 19 isn't allowed here`
  "2.5", "0"                          => `"channels[0].curve.steepness": must be 0.001 to 1000.0`
  `"width": 5`, `"width": 0`          => `"channels[1].curve.width": must be more than 0`
  `"hill"`, `"gompertz"`              => `"channels[0].curve.type": must be hill, logistic or points`
  `"name": "TV"`, `"name": " "`       => `"channels[0].name": can't be blank`
  `"name": "Radio"`, `"name": "tv"`   => `two channels are named "tv"`
  `"name": "Radio"`, `"name": " TV "` => `two channels are named " TV "`
  `"tv"`, `" tv "`                    => "nothing"
  "Agency", "Broadcast"               => `two groups are named "Broadcast"`
  `"tv"`, `"Cinema"`                  => `group "Agency": there's no channel named "Cinema"`
  "900", "199.99"                     => `channel "TV": its min_buy is above its max_spend`
  "[0, 0], [10, 1], [20, 4.5]", ""    => `channel "Print": its curve has no points`
  "[0, 0]", "[0, 1]"                  => `channel "Print": a spend of 0 has to return 0`
  "[20, 4.5]", "[10, 4.5]"            => `channel "Print": its spends have to rise, and 10.00 doesn't`
  "4.5", "0.5"                        => `channel "Print": its return falls at a spend of 20.00`
  "4.5", "999999999941"               => "nothing"
  "4.5", "999999999941.000001"        => "the channels could return more than a trillion, so use a larger unit"
  "4.5", "999999999999"               => "the channels could return more than a trillion, so use a larger unit"
}

fn complaint_of_hurdle(hurdle: Str) -> Text {
  complaint(`"budget"`, `"hurdle": ` + hurdle + `, "budget"`)
}

test complaint_of_hurdle {
  "0"            => "nothing"
  "1000000"      => "nothing"
  "1.2345"       => "nothing"
  "1.23456"      => `"hurdle": must have at most 4 digits after the point`
  "-0.0001"      => `"hurdle": must be 0 to 1000000`
  "1000000.0001" => `"hurdle": must be 0 to 1000000`
  `"1.5"`        => "nothing"  // Any amount may be in quotes.
  "null"         => `"hurdle": is null`
}

test "a null maximum is no maximum" {
  expect parse(sample.replace("900", "null")).channels[0].max_spend == max_cents
}
